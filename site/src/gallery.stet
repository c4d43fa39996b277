// Small pictures of the same harvest under other settings, each of which sets the slots.
import ./garden
import ./rules/ruler { Ruler }
import ./rules/trials { Trial }
import ./rules/weight { grams }
import ./words

pub view Gallery() {
  live tried =
    garden.dials.trial_settings().map(slots => Trial(garden.harvest.weights, slots, garden.peaks))

  <section class="panel gallery">
    <h2>"The same potatoes, sorted twelve ways"</h2>
    <p>{words.about_trials(@tried, garden.peaks)}</p>
    <div class="trials">
      for i, trial in @tried key i {
        <button class="plain" aria-pressed={trial.slots == garden.slots} on.click={choose(trial)}>
          <Sketch trial={trial} ruler={garden.survey.ruler}/>
          <b>"{trial.flags.size.with_noun("hump", "humps")} "</b>
          <small class="muted">
            "{trial.slots.measure.amount_text(trial.slots.width)} bins from {grams(trial.slots.start)}"
          </small>
        </button>
      }
    </div>
  </section>
}

fn choose(trial: Trial) {
  garden.set_slots(trial.slots.width, trial.slots.start)
  Window.scroll_into_view("belt")
}

// Its units are hundredths of the ruler across, and potatoes up.
pub view Sketch(trial: Trial, ruler: Ruler) {
  tallest = trial.bins.map(bin => bin.potatoes.size).max() else 1

  <svg viewBox="0 0 100 {tallest}" preserveAspectRatio="none" aria-hidden="true">
    for i, bin in trial.bins key i {
      count = bin.potatoes.size
      (left, right) = (percent_along(ruler, bin.from), percent_along(ruler, bin.to))
      <rect
        class={trial.standing_of(i).name}
        x={left}
        y={tallest - count}
        width={right - left}
        height={count}
      />
    }
  </svg>
}

fn percent_along(ruler: Ruler, weight: Int) -> F64 {
  100.0 * F64(ruler.measure.place_of(weight) - ruler.from) / F64(ruler.to - ruler.from)
}
