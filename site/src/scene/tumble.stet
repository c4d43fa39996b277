// Moves the potatoes along the belt and down to their spots. This is only for show, since the
// rules have already said which bin each one belongs in.
import ./piles { Piles, Spot }
import ./quirk { quirk }
import ./stage { Point, belt_top }

// Lengths are in pixels, and times in seconds.
const gravity = 1900.0
const belt_crossing_time = 2.2
const time_between_potatoes = 0.12
const longest_queue = 4.0

// A potato that lands faster than this bounces.
const soft_landing = 330.0

pub type Phase = queued | riding | falling | resting

pub data Tumbler {
  at: Point = Point { x: 0.0, y: belt_top },
  radius: F64 = 0.0,
  angle: F64 = 0.0,
  fall_speed: F64 = 0.0,
  phase: Phase = :queued,
  has_landed: Bool = false,
}

// `belt_travel` is how far the belt has run.
pub data Tumble { potatoes: List<Tumbler>, clock: F64 = 0.0, belt_travel: F64 = 0.0 }

pub fn Tumble.new(count: Size) -> Tumble { Tumble { potatoes: List.filled(count, Tumbler {}) } }

pub fn Tumble.is_still(self) -> Bool { @potatoes.all(potato => potato.phase == :resting) }

// How many potatoes have come off the belt into each crate.
pub fn Tumble.landed_counts(self, piles: Piles) -> List<Int> {
  var counts = List.filled(piles.crates.size, 0)
  for i, potato in @potatoes {
    if potato.has_landed { counts[piles.spots[i].crate] += 1 }
  }

  counts
}

// The spots may have moved since the last call, and the potatoes then make for their new ones.
pub fn Tumble.advance(edit self, seconds: F64, spots: [Spot], belt_length: F64) {
  @clock += seconds
  (clock, stride) = (@clock, seconds * belt_length / belt_crossing_time)
  if @potatoes.any(potato => potato.phase is :queued | :riding) { @belt_travel += stride }
  gap = min(time_between_potatoes, longest_queue / F64(@potatoes.size))
  for i, edit potato in @potatoes {
    spot = spots[i]
    match potato.phase {
      :queued => if clock >= F64(i) * gap { potato.phase = :riding }
      :riding => potato.ride(i, stride, spot)
      :falling => potato.fall(i, seconds, spot)
      :resting => if potato.at != spot.at or potato.radius != spot.radius { potato.toss(i) }
    }

    potato.radius = spot.radius
  }
}

// Puts every potato straight into its spot.
pub fn Tumble.settle(edit self, spots: [Spot]) {
  for i, edit potato in @potatoes { potato.rest(spots[i]) }
}

fn Tumbler.ride(edit self, index: Int, stride: F64, spot: Spot) {
  @at.x += stride
  jiggle = (@at.x / 21.0 + 7.0 * quirk(index, 1)).sin()
  @at.y = belt_top - 0.8 * spot.radius - (2.0 + 11.0 * quirk(index, 2)) * jiggle.abs()
  @angle = 0.4 * jiggle
  if @at.x >= spot.at.x { @phase = :falling }
}

fn Tumbler.toss(edit self, index: Int) {
  @phase = :falling
  @fall_speed = -(140.0 + 240.0 * quirk(index, 3))
}

fn Tumbler.fall(edit self, index: Int, seconds: F64, spot: Spot) {
  drop = spot.at.y - @at.y

  // A potato that's below its spot is thrown hard enough to clear it.
  if drop < 0.0 {
    @fall_speed = min(@fall_speed, -(2.0 * gravity * (12.0 - drop)).sqrt())
  }

  landing_speed = (@fall_speed * @fall_speed + 2.0 * gravity * drop).sqrt()
  time_left = (landing_speed - @fall_speed) / gravity
  if time_left <= seconds { return @land(spot, landing_speed) }

  @at.x += (spot.at.x - @at.x) * seconds / time_left
  @at.y += (@fall_speed + gravity * seconds / 2.0) * seconds
  @fall_speed += gravity * seconds
  @angle += 9.0 * (quirk(index, 4) - 0.5) * seconds
}

fn Tumbler.land(edit self, spot: Spot, speed: F64) {
  @rest(spot)
  if speed > soft_landing {
    @phase = :falling
    @fall_speed = -0.2 * speed
  }
}

fn Tumbler.rest(edit self, spot: Spot) {
  self = Tumbler {
    at: spot.at,
    radius: spot.radius,
    angle: @angle,
    phase: :resting,
    has_landed: true,
  }
}
