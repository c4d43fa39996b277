// The answer to the gardener's question.
import ./garden
import ./words

pub view Findings() {
  ruler = garden.survey.ruler

  <section class="panel findings">
    <p class="story">
      <b>"{words.potatoes(garden.harvest.weights.size)}. "</b>
      {garden.sack?.story else "Your own harvest."}
    </p>
    <div class="verdict" role="status">
      <h2>{words.headline(garden.peaks)}</h2>
      <p>{words.about_sturdy_peaks(garden.peaks, ruler, garden.stated_range)}</p>
      if words.about_strays(garden.peaks, ruler) is some(strays) { <p>{strays}</p> }
    </div>
  </section>
}
