// The settings of the slots that suit a harvest.
import ./bins { Slots }
import ./ruler { Ruler, round_number_from }

// Widths and starting points are whole notches.
pub data Dials { notch: Int, narrowest: Int, widest: Int }

pub fn Dials.new(ruler: Ruler) -> Dials {
  Dials {
    notch: ruler.notch,
    narrowest: ruler.round(ruler.spread / 50),
    widest: ruler.round(ruler.spread * 2 / 5),
  }
}

// The slots begin on the narrow side, where there are more humps than there are sizes.
pub fn Dials.first_setting(self) -> Slots { @setting(round_number_from(@narrowest * 2), 0) }

// Moving the starting point by a whole width gives the same boundaries, so it wraps around.
pub fn Dials.setting(self, width: Int, start: Int) -> Slots {
  allowed = width.clamp(@narrowest, @widest) / @notch * @notch
  Slots { width: allowed, start: start.floor_mod(allowed) / @notch * @notch }
}
