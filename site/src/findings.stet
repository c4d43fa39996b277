// The answer to the gardener's question.
import icons { Icon }
import ./controls { Rulers }
import ./garden
import ./rules/peaks { few_sizes_among }
import ./rules/weight { grams }
import ./words

pub view Findings() {
  <section class="panel findings">
    <p class="story">
      <b>"{words.potatoes(garden.harvest.weights.size)}. "</b>
      {garden.sack?.story else "Your own harvest."}
    </p>
    <Rulers/>
    <div class="verdict" role="status">
      <small>"Measured {garden.measure.label.lower_ascii()}"</small>
      <h2>{words.headline(garden.size_count)}</h2>
      <Sizes/>
      if words.about_dividing(garden.dividers) is some(line) {
        <strong class="divide">{line}</strong>
        <small class="tie">{words.about_a_tie(garden.dividers)}</small>
      }
      <p>{words.about_sturdy_peaks(garden.peaks, garden.stated_range)}</p>
      if words.about_strays(garden.peaks) is some(strays) { <p>{strays}</p> }
    </div>
    <SecondOpinion/>
    if not garden.harvest.varieties.is_empty() { <Washing/> }
  </section>
}

view Sizes() {
  sizes = few_sizes_among(garden.peaks)

  if not sizes.is_empty() {
    <ul class="sizes">
      for i, peak in sizes key i {
        <li>
          <b>"{grams(peak.name)} "</b>
          <small>{words.potatoes(peak.potatoes)}</small>
        </li>
      }
    </ul>
  }
}

view SecondOpinion() {
  other = garden.measure.other()

  <div class="opinion" tabindex="-1" aria-live="polite">
    if words.second_opinion(garden.size_count, other, garden.other_size_count) is some(opinion) {
      <p>{opinion}</p>
      <button class="small" aria-label="Switch to {other.name}" on.click={garden.switch_to(other)}>
        "Switch"
      </button>
    }
  </div>
}

// Under the mud, each variety of a sample has a skin of its own.
view Washing() {
  <div class="washing" tabindex="-1" aria-live="polite">
    if garden.is_washed {
      <ul aria-label="What was planted">
        for i, planted in garden.harvest.varieties key i {
          <li>
            <span class="skin" style.background-color={planted.skin.color}></span>
            "{planted.count} {planted.skin.label}, grown to about {planted.typical} g"
          </li>
        }
      </ul>
    } else {
      <button on.click={garden.wash()}>
        <Icon name={icons.droplets}/>"Wash them to see what was planted"
      </button>
    }
  </div>
}
