// Where things go on the canvas, in CSS pixels. Weight runs across it, and below the ground,
// smoothing runs down.
import ../rules/ruler { Ruler }

pub data Point { x: F64, y: F64 }

pub fn Point.distance_to(self, other: Point) -> F64 { (@x - other.x).hypot(@y - other.y) }

pub const belt_top = 58.0
pub const belt_bottom = 76.0
pub const slots_bottom = 94.0

// The bins stand on a plank, which is marked in grams.
pub const plank_height = 26.0

// This leaves room over the tallest pile for its count and its flag.
const piles_top = 146.0

pub data Stage { width: F64, height: F64, ruler: Ruler, level_count: Int }

pub fn Stage.ground(self) -> F64 { (@height * 0.57).round() }

pub fn Stage.soil_top(self) -> F64 { @ground() + plank_height }

pub fn Stage.pile_room(self) -> F64 { @ground() - piles_top }

// How many pixels there are from one place to the next.
pub fn Stage.scale(self) -> F64 { @width / F64(@ruler.to - @ruler.from) }

pub fn Stage.x_at(self, place: Int) -> F64 { F64(place - @ruler.from) * @scale() }

pub fn Stage.x_of(self, weight: Int) -> F64 { @x_at(@ruler.measure.place_of(weight)) }

fn Stage.level_gap(self) -> F64 { (@height - @soil_top() - 26.0) / F64(@level_count) }

pub fn Stage.y_of(self, level: Int) -> F64 { @soil_top() + F64(level + 1) * @level_gap() }

pub fn Stage.level_at(self, y: F64) -> Int {
  ((y - @y_of(0)) / @level_gap()).round().to_int_clamped(0, @level_count - 1)
}
