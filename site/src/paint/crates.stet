// The histogram's bars, as wooden crates.
import browser
import ../scene/piles { Piles }
import ../scene/stage { Stage }
import ./pen { Pen, box, ink, line, write }

// `counts` has how many potatoes have landed in each crate.
pub fn paint_crates(pen: Pen, stage: Stage, piles: Piles, counts: [Int]) {
  for i, crate in piles.crates {
    height = F64(counts[i]) * piles.rise
    box(pen, crate.left, stage.ground() - height, crate.width(), height, "#8a6238")
    for slat in 1..=(height / 14.0).to_int_clamped() {
      box(pen, crate.left, stage.ground() - F64(slat) * 14.0, crate.width(), 1.0, "#75512c")
    }
  }
}

// The frames go in front of the potatoes, so that it's plain which crate each one is in.
pub fn paint_frames(pen: Pen, stage: Stage, piles: Piles, counts: [Int]) {
  for i, crate in piles.crates {
    if counts[i] == 0 { continue }
    height = F64(counts[i]) * piles.rise
    pen.stroke_style = "#5c3d1f"
    pen.line_width = if crate.width() < 16.0 { 1.0 } else { 2.0 }
    pen.stroke_rect(crate.left, stage.ground() - height, crate.width(), height)
    if crate.width() >= 15.0 {
      still_to_come = F64(crate.count - counts[i]) * piles.rise
      write(pen, "{counts[i]}", crate.middle(), crate.crest + still_to_come - 9.0, ink)
    }
  }
}
