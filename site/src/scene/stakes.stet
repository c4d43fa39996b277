// Stands a stake at each dividing weight. Its sign is on the plank, where no count or pennant is.
import ../rules/weight { grams }
import ./stage { Stage }

// These are in pixels.
const letter_width = 7.0
const sign_padding = 12.0
const sign_gap = 4.0

// How far a stake goes into the soil.
pub const stake_depth = 24.0

// `x` is its weight's, where its point is. The middle of its sign is at `sign_x`.
pub data Stake { figure: Text, x: F64, sign_x: F64, sign_width: F64 }

// `weights` are lightest first. Stakes that are crowded lean apart, and those at an edge lean in.
pub fn stand_stakes(stage: Stage, weights: [Int]) -> List<Stake> {
  figures = weights.map(grams)
  longest = figures.map(figure => figure.char_count()).max() else return []
  sign_width = letter_width * F64(longest) + sign_padding
  xs = weights.map(weight => stage.x_of(weight))
  List.filled_by(weights.size, i => {
    sign_x = room_for_sign(xs, i, sign_width + sign_gap, stage.width)
    Stake { figure: figures[i], x: xs[i], sign_x, sign_width }
  })
}

// A sign goes halfway between where those on its left would push it, and those on its right.
pub fn room_for_sign(xs: [F64], own: Size, pitch: F64, width: F64) -> F64 {
  var pushed_right = xs[own], pushed_left = xs[own]
  for other, x in xs {
    clear = x + F64(own - other) * pitch
    if other < own { pushed_right = max(pushed_right, clear) }
    if other > own { pushed_left = min(pushed_left, clear) }
  }

  (least, most) = ((F64(own) + 0.5) * pitch, width - (F64(xs.size - own) - 0.5) * pitch)
  max(min((pushed_right + pushed_left) / 2.0, most), least)
}

// Whether its sign is in the way of something this wide on the plank.
pub fn Stake.covers(self, x: F64, width: F64) -> Bool {
  2.0 * (x - @sign_x).abs() < @sign_width + width + sign_gap
}
