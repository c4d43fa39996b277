// The buttons and sliders.
import icons { Icon }
import ./gallery { Sketch }
import ./garden
import ./rules/measure { Measure }
import ./rules/peaks { fewest_in_a_size }
import ./rules/sacks { Sack }
import ./rules/trials { Trial }
import ./rules/weight { grams }
import ./weighing { Weighing }
import ./words

pub view Sacks() {
  var is_weighing = false

  <div class="row sacks" role="group" aria-label="Harvest">
    for sack in Sack.all {
      <button aria-pressed={garden.sack == sack} on.click={garden.open_sack(sack)}>
        {sack.label}
      </button>
    }
    <button class="primary" on.click={@is_weighing = true}>
      <Icon name={icons.scale}/>"Weigh your own"
    </button>
  </div>
  if @is_weighing { <Weighing on.close={@is_weighing = false}/> }
}

pub view Rulers() {
  <div class="segmented rulers" role="group" aria-label="Ruler">
    for measure in Measure.all {
      <button aria-pressed={garden.measure == measure} on.click={garden.switch_to(measure)}>
        {measure.label}
      </button>
    }
  </div>
}

pub view SlotControls() {
  (slots, dials) = (garden.slots, garden.dials)

  <section class="panel slots">
    <header>
      <h2>"Set the slots"</h2>
      <button class="small" on.click={garden.jiggle()}><Icon name={icons.shuffle}/>"Jiggle"</button>
    </header>
    <div class="small-piles">
      <Sketch
        trial={Trial { slots, bins: garden.bins, flags: garden.flags }}
        ruler={garden.survey.ruler}
      />
    </div>
    <Dial
      label="Bin width"
      reading={slots.measure.amount_text(slots.width)}
      setting={slots.width}
      least={dials.narrowest}
      most={dials.widest}
      step={dials.width_step}
      on.turn={garden.set_slots(value, min(garden.slots.start, garden.dials.last_start(value)))}
    />
    <Dial
      label="Starting point"
      reading={grams(slots.start)}
      setting={slots.start}
      least={dials.measure.origin}
      most={dials.last_start(slots.width)}
      step={dials.start_step}
      on.turn={garden.set_slots(garden.slots.width, value)}
    />
    <p class="humps" role="status">{words.about_humps(garden.flags, garden.peaks)}</p>
  </section>
}

view Dial(label: Str, reading: Str, setting: Int, least: Int, most: Int, step: Int, on.turn: Int) {
  <label class="dial">
    <span>{label}</span>
    <b>{reading}</b>
    <input
      type="range"
      aria-label={label}
      aria-valuetext={reading}
      min={least}
      max={most}
      step={step}
      value={setting}
      on.input={on.turn(value)}
    />
  </label>
}

pub view RangeControls() {
  suggested = garden.survey.suggested_depth

  <section class="panel range">
    <header>
      <h2>"Test the roots"</h2>
      <button
        class="small"
        disabled={garden.depth == suggested}
        on.click={garden.set_depth(suggested)}
      >
        "Suggested range"
      </button>
    </header>
    <Dial
      label="Range of smoothing"
      reading={garden.stated_range}
      setting={garden.depth}
      least={1}
      most={garden.survey.curves.size - 1}
      step={1}
      on.turn={garden.set_depth(value)}
    />
    <small class="muted">
      "A sturdy peak lasts through all {garden.depth + 1} levels, down to the dashed line, and has at least {fewest_in_a_size} potatoes."
    </small>
  </section>
}
