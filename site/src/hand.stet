// The pointer on the canvas. A drag slides the slots if it begins above the soil, and moves the
// end of the range if it begins in it.
import ./garden
import ./rules/bins { Slots }
import ./scene/stage { Point, Stage }

// A press has to move this many pixels to be a drag, so that a tap changes nothing.
const least_drag = 4.0

// Each case has the setting from before the drag, to go back to if it's interrupted.
type Grip = slots(Slots) | range(depth: Int)

data Press { pointer: Int, from: Point, grip: Grip, is_drag: Bool = false }

var press: Press? = none
pub var position: Point? = none

pub live is_dragging = @press?.is_drag else false

pub fn grab(event: PointerEvent, stage: Stage) {
  if event.button != 0 or (@press is some(other) and other.pointer != event.id) { return }
  from = Point { x: event.x, y: event.y }
  grip: Grip = if from.y > stage.soil_top() { :range(garden.depth) } else { :slots(garden.slots) }
  @press = Press { pointer: event.id, from, grip }
  @position = from
}

pub fn move(event: PointerEvent, stage: Stage) {
  to = Point { x: event.x, y: event.y }
  @position = to
  held = @press else return
  if held.pointer != event.id or (not held.is_drag and held.from.distance_to(to) < least_drag) {
    return
  }

  @press = Press { ..held, is_drag: true }
  match held.grip {
    :slots(before) =>
      garden.slide_slots(before, ((to.x - held.from.x) / stage.scale()).to_int_clamped())
    :range(_) => garden.set_depth(stage.level_at(to.y))
  }
}

pub fn release(event: PointerEvent) {
  if @press?.pointer != event.id { return }
  if @is_dragging { @position = none }
  @press = none
}

// A finger leaves as soon as it lifts, but what it tapped should stay labeled.
pub fn leave(event: PointerEvent) {
  if not event.touch { @position = none }
}

pub fn cancel() {
  @position = none
  held = @press.take() else return
  match held.grip {
    :slots(before) => garden.set_slots(before.width, before.start)
    :range(depth) => garden.set_depth(depth)
  }
}

// A grip's setting means nothing for another harvest, or on the other ruler.
task let_go {
  restart on garden.load_number, garden.measure

  @press = none
  @position = none
}
