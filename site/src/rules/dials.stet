// The settings of the slots that suit a harvest.
import random
import ./bins { Slots }
import ./ruler { Ruler, round_number_from }

// Widths and starting points are whole notches.
pub data Dials { notch: Int, narrowest: Int, widest: Int }

pub fn Dials.new(ruler: Ruler) -> Dials {
  Dials {
    notch: ruler.notch,
    narrowest: ruler.round(ruler.spread / 50),
    widest: ruler.round(ruler.spread * 2 / 5),
  }
}

// The slots begin on the narrow side, where there are more humps than there are sizes.
pub fn Dials.first_setting(self) -> Slots { @setting(round_number_from(@narrowest * 2), 0) }

// Moving the starting point by a whole width gives the same boundaries, so it wraps around.
pub fn Dials.setting(self, width: Int, start: Int) -> Slots {
  // A setting that's on the dials is used just as she chose it.
  claim if @narrowest <= width <= @widest and 0 <= start < width and @notch > 0 {
    width % @notch != 0 or start % @notch != 0 or (result.width == width and result.start == start)
  }

  allowed = width.clamp(@narrowest, @widest) / @notch * @notch
  Slots { width: allowed, start: start.floor_mod(allowed) / @notch * @notch }
}

// Six widths from narrow to wide, each of them also shifted by half a bin.
pub fn Dials.trial_settings(self) -> List<Slots> {
  var settings = List<Slots>()
  for percent in [9, 13, 19, 30, 50, 100] {
    width = @widest * percent / 100
    settings.extend([@setting(width, 0), @setting(width, width / 2)])
  }

  settings
}

// A setting picked by `luck`, whose width is fairly narrow and isn't the current one.
pub fn Dials.jiggled(self, current: Slots, luck: Int) -> Slots {
  var rng = random.new(luck)
  drawn = @setting(rng.between(@widest / 10, @widest / 3), 0).width
  width = if drawn == current.width { drawn + @notch } else { drawn }
  @setting(width, rng.below(width))
}
