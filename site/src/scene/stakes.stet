// Stands a stake at each dividing weight. Its sign is on the plank, where no count or pennant is.
import ../rules/weight { grams }
import ./leaning { lean_apart }
import ./stage { Stage }

// These are in pixels.
const letter_width = 7.0
const sign_padding = 12.0
const sign_gap = 4.0

// How far a stake goes into the soil.
pub const stake_depth = 24.0

// `x` is its weight's, where its point is. The middle of its sign is at `sign_x`.
pub data Stake { figure: Text, x: F64, sign_x: F64, sign_width: F64 }

// `weights` are lightest first. Stakes that are crowded lean apart, and those at an edge lean in.
pub fn stand_stakes(stage: Stage, weights: [Int]) -> List<Stake> {
  figures = weights.map(grams)
  longest = figures.map(figure => figure.char_count()).max() else return []
  sign_width = letter_width * F64(longest) + sign_padding
  xs = weights.map(weight => stage.x_of(weight))
  sign_xs = lean_apart(xs, sign_width + sign_gap, stage.width)
  List.filled_by(xs.size, i => Stake {
    figure: figures[i],
    x: xs[i],
    sign_x: sign_xs[i],
    sign_width,
  })
}

// The top of the soil that no stake reaches into.
pub fn top_of_clear_soil(stage: Stage, stakes: [Stake]) -> F64 {
  stage.soil_top() + (if stakes.is_empty() { 0.0 } else { stake_depth })
}

// Whether its sign is in the way of something this wide on the plank.
pub fn Stake.covers(self, x: F64, width: F64) -> Bool {
  2.0 * (x - @sign_x).abs() < @sign_width + width + sign_gap
}
