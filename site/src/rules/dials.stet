// The settings of the slots that suit a harvest.
import random
import ./bins { Slots }
import ./measure { Measure }
import ./rounding { round_number_from, round_to }
import ./ruler { Ruler }
import ./weight { gram }

// An amount by proportion is in hundredths of a percent.
const one_percent = 100

// A width is an amount on the measure, so `width_step` is a weight or a percent, as `narrowest` and
// `widest` are. A starting point is always a weight, and so is `start_step`.
pub data Dials { measure: Measure, width_step: Int, start_step: Int, narrowest: Int, widest: Int }

pub fn Dials.new(ruler: Ruler) -> Dials {
  claim result.measure == ruler.measure and result.narrowest >= result.width_step

  // By proportion, widths go by whole percents and starting points by whole grams.
  claim result.width_step == (if ruler.measure == :grams { ruler.notch } else { 100 })
  claim result.start_step == (if ruler.measure == :grams { ruler.notch } else { 100 })

  measure = ruler.measure
  (width_step, start_step) = if measure == :grams {
    (ruler.notch, ruler.notch)
  } else {
    (one_percent, gram)
  }

  Dials {
    measure,
    width_step,
    start_step,
    narrowest: max(round_to(measure.amount_of(ruler.spread / 50), width_step), width_step),
    widest: round_to(measure.amount_of(ruler.spread * 2 / 5), width_step),
  }
}

// The slots begin on the narrow side, where there are more humps than there are sizes.
pub fn Dials.first_setting(self) -> Slots {
  @setting(round_number_from(@narrowest * 2), @measure.origin)
}

// The starting point runs from the measure's origin to just under one width above it.
pub fn Dials.last_start(self, width: Int) -> Int { @measure.origin + width - @start_step }

// Moving the starting point by a whole width gives the same boundaries, so it wraps around.
pub fn Dials.setting(self, width: Int, start: Int) -> Slots {
  spec has_steps = @width_step > 0 and @start_step > 0

  // A setting that's on the dials is used just as she chose it.
  spec origin = if @measure == :grams { 0 } else { 100 * gram }
  claim if @narrowest <= width <= @widest and 0 <= start - origin < width and has_steps {
    width % @width_step != 0
      or (start - origin) % @start_step != 0
      or (result.width == width and result.start == start)
  }

  // Any other is brought onto them.
  claim result.measure == @measure
  claim if has_steps {
    result.width % @width_step == 0
      and (result.start - origin) % @start_step == 0
      and origin <= result.start < origin + result.width
  }

  allowed = width.clamp(@narrowest, @widest) / @width_step * @width_step
  offset = (start - @measure.origin).floor_mod(allowed) / @start_step * @start_step
  Slots { measure: @measure, width: allowed, start: @measure.origin + offset }
}

// Moves the boundaries by a length along the ruler, to the nearest starting point.
pub fn Dials.slid(self, slots: Slots, length: Int) -> Slots {
  place = (@measure.place_of(slots.start) + length).floor_mod(@measure.length_of(slots.width))
  @setting(slots.width, @measure.weight_at(place) + @start_step / 2)
}

// The setting that starts at the origin, and whose bins are about this long.
fn Dials.of_length(self, length: Int) -> Slots {
  @setting(@measure.amount_of(length), @measure.origin)
}

// Six widths from narrow to wide, each of them also shifted by half a bin.
pub fn Dials.trial_settings(self) -> List<Slots> {
  var settings = List<Slots>(), width = @width_step
  for percent in [9, 13, 19, 30, 50, 100] {
    // Whole percents are coarse beside a short harvest, and one step can't be shifted by half.
    width = max(@of_length(@measure.length_of(@widest) * percent / 100).width, width + @width_step)
    unshifted = @setting(width, @measure.origin)

    // Just under a half, so that halfway between two starting points goes to the lighter.
    settings.extend([unshifted, @slid(unshifted, (@measure.length_of(width) - 1) / 2)])
  }

  settings
}

// A setting picked by `luck`, whose width is fairly narrow and isn't the current one.
pub fn Dials.jiggled(self, current: Slots, luck: Int) -> Slots {
  var rng = random.new(luck)
  longest = @measure.length_of(@widest)
  drawn = @of_length(rng.between(longest / 10, longest / 3)).width
  width = if drawn == current.width { drawn + @width_step } else { drawn }
  @setting(width, @measure.weight_at(rng.below(@measure.length_of(width))))
}
