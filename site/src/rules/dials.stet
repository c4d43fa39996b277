// The settings of the slots that suit a harvest.
import random
import ./bins { Slots }
import ./measure { Measure }
import ./rounding { round_number_from, round_to }
import ./ruler { Ruler }
import ./weight { gram }

// Widths are amounts on the measure, and starting points are weights. Both are whole notches.
pub data Dials { measure: Measure, notch: Int, narrowest: Int, widest: Int }

pub fn Dials.new(ruler: Ruler) -> Dials {
  // By proportion, a notch is a percent of width or a gram of starting point.
  claim result.measure == ruler.measure and result.narrowest >= result.notch
  claim result.notch == (if ruler.measure == :grams { ruler.notch } else { 100 })

  (measure, notch) = (ruler.measure, if ruler.measure == :grams { ruler.notch } else { gram })
  Dials {
    measure,
    notch,
    narrowest: max(round_to(measure.amount_of(ruler.spread / 50), notch), notch),
    widest: round_to(measure.amount_of(ruler.spread * 2 / 5), notch),
  }
}

// The slots begin on the narrow side, where there are more humps than there are sizes.
pub fn Dials.first_setting(self) -> Slots {
  @setting(round_number_from(@narrowest * 2), @measure.origin)
}

// The starting point runs from the measure's origin to just under one width above it.
pub fn Dials.last_start(self, width: Int) -> Int { @measure.origin + width - @notch }

// Moving the starting point by a whole width gives the same boundaries, so it wraps around.
pub fn Dials.setting(self, width: Int, start: Int) -> Slots {
  // A setting that's on the dials is used just as she chose it.
  spec origin = if @measure == :grams { 0 } else { 100 * gram }
  claim if @narrowest <= width <= @widest and 0 <= start - origin < width and @notch > 0 {
    width % @notch != 0
      or (start - origin) % @notch != 0
      or (result.width == width and result.start == start)
  }

  // Any other is brought onto them.
  claim result.measure == @measure
  claim if @notch > 0 {
    result.width % @notch == 0
      and (result.start - origin) % @notch == 0
      and origin <= result.start < origin + result.width
  }

  allowed = width.clamp(@narrowest, @widest) / @notch * @notch
  offset = (start - @measure.origin).floor_mod(allowed) / @notch * @notch
  Slots { measure: @measure, width: allowed, start: @measure.origin + offset }
}

// Moves the boundaries by a length along the ruler, to the nearest notch.
pub fn Dials.slid(self, slots: Slots, length: Int) -> Slots {
  place = (@measure.place_of(slots.start) + length).floor_mod(@measure.length_of(slots.width))
  @setting(slots.width, @measure.weight_at(place) + @notch / 2)
}

// The setting that starts at the origin, and whose bins are about this long.
fn Dials.of_length(self, length: Int) -> Slots {
  @setting(@measure.amount_of(length), @measure.origin)
}

// Six widths from narrow to wide, each of them also shifted by half a bin.
pub fn Dials.trial_settings(self) -> List<Slots> {
  var settings = List<Slots>(), width = @notch
  for percent in [9, 13, 19, 30, 50, 100] {
    // Whole percents are coarse beside a short harvest, and one notch can't be shifted by half.
    width = max(@of_length(@measure.length_of(@widest) * percent / 100).width, width + @notch)
    unshifted = @setting(width, @measure.origin)

    // Just under a half, so that halfway between two notches goes to the lighter.
    settings.extend([unshifted, @slid(unshifted, (@measure.length_of(width) - 1) / 2)])
  }

  settings
}

// A setting picked by `luck`, whose width is fairly narrow and isn't the current one.
pub fn Dials.jiggled(self, current: Slots, luck: Int) -> Slots {
  var rng = random.new(luck)
  longest = @measure.length_of(@widest)
  drawn = @of_length(rng.between(longest / 10, longest / 3)).width
  width = if drawn == current.width { drawn + @notch } else { drawn }
  @setting(width, @measure.weight_at(rng.below(@measure.length_of(width))))
}
