// The label on whatever the pointer is over.
import ./garden
import ./scene/piles { Piles }
import ./scene/pointing { Subject, Target }
import ./words

// It's shifted left by as much of itself as it's across the canvas, so it never sticks out.
pub view Caption(target: Target, piles: Piles, canvas_width: F64) {
  (x, y) = (target.at.x, target.at.y)

  <span class="pin" style.left="{x}px" style.top="{y}px"></span>
  <p
    class="caption"
    style.left="{x}px"
    style.top="{y - 20.0}px"
    style.translate="{-100.0 * x / canvas_width}% -100%"
  >
    {describe(target.subject, piles)}
  </p>
}

fn describe(subject: Subject, piles: Piles) -> Text {
  match subject {
    :potato(i) => words.about_potato(garden.harvest.weights[i], garden.bins[piles.spots[i].crate])
    :bin(i) =>
      "{words.potatoes(garden.bins[i].potatoes.size)} from {words.bin_span(garden.bins[i])}."
    :root(i) => words.about_root(garden.peaks[i], garden.survey)
  }
}
