// The canvas, and the order in which it's painted.
import browser
import ./caption { Caption }
import ./garden
import ./hand
import ./paint/belt { paint_belt, paint_hopper, paint_slots }
import ./paint/crates { paint_counts, paint_crates, paint_flags, paint_frames }
import ./paint/labels as label_painters {
  label_width, paint_depth_marks, paint_names, paint_range_tag,
}
import ./paint/pen { Pen, prepare }
import ./paint/potatoes { muddy, paint_potato }
import ./paint/scenery { paint_plank, paint_sky, paint_soil }
import ./paint/stakes as stake_painters { paint_post, paint_sign }
import ./paint/underground {
  have_roots_reached, paint_knots, paint_range, paint_roots, paint_strings,
}
import ./paint/vine { paint_vine }
import ./scene/labels { name_roots }
import ./scene/piles { Piles }
import ./scene/pointing { target_at }
import ./scene/stage { Stage }
import ./scene/stakes { stand_stakes, top_of_clear_soil }
import ./scene/tumble { Tumble }

// These are in seconds.
const longest_frame = 0.2
const growing_time = 5.5

var size = (900.0, 620.0)
var tumble = Tumble(0)
var tumbling_load: Int? = none

// This goes from 0 to 1 as the roots grow.
var growth = 0.0

// Frames are only painted while something has changed or is moving.
var is_stale = true

live stage = Stage {
  width: @size.0,
  height: @size.1,
  ruler: garden.survey.ruler,
  level_count: garden.survey.curves.size,
}

live piles = Piles(@stage, garden.harvest.weights, garden.bins)
live standing = stand_stakes(@stage, garden.dividers)

task notice_changes {
  restart on @piles, garden.load_number, garden.measure, garden.depth, garden.is_washed

  @is_stale = true
}

pub view Picture() {
  <div class="picture">
    <canvas
      id="belt"
      role="img"
      aria-label="Potatoes piled in bins under a belt, with roots below. The ledger has the figures."
      class.in-soil={(hand.position?.y else 0.0) > @stage.soil_top()}
      on.mount={await keep_painted(element)}
      on.pointerdown={hand.grab(event, @stage)}
      on.pointermove={hand.move(event, @stage)}
      on.pointerup={hand.release(event)}
      on.pointerleave={hand.leave(event)}
      on.pointercancel={hand.cancel()}
    ></canvas>
    if not hand.is_dragging
        and hand.position is some(point)
        and target_at(point, @stage, @piles, garden.peaks) is some(target) {
      <Caption target={target} piles={@piles} canvas_width={@stage.width}/>
    }
  </div>
}

fn keep_painted(canvas: HTMLCanvasElement) {
  pen = canvas.get_context("2d") else return
  read_size(canvas)
  ResizeObserver(_ => read_size(canvas)).observe(canvas)
  loop {
    await until @is_stale
    var last_frame = await Window.next_frame()
    while @is_stale {
      now = await Window.next_frame()

      // A hidden tab gets no frames, so a long gap counts as a short one.
      advance(min((now - last_frame) / 1000.0, longest_frame))
      last_frame = now
      match_screen(canvas, pen)
      paint(pen)
    }
  }
}

fn advance(seconds: F64) {
  if @tumbling_load != garden.load_number {
    @tumbling_load = garden.load_number
    @tumble = Tumble(@piles.spots.size)
    @growth = 0.0
  }

  if Window.matches_media("(prefers-reduced-motion: reduce)") {
    @tumble.settle(@piles.spots)
    @growth = 1.0
  } else {
    @tumble.advance(seconds, @piles.spots, @stage.width)
    @growth = min(@growth + seconds / growing_time, 1.0)
  }

  @is_stale = @growth < 1.0 or not @tumble.is_still()
}

fn read_size(canvas: HTMLCanvasElement) {
  if canvas.client_width > 0 {
    @size = (F64(canvas.client_width), F64(canvas.client_height))
  }
}

// Gives the canvas one pixel for each of the screen's, so that it's sharp.
fn match_screen(canvas: HTMLCanvasElement, pen: Pen) {
  ratio = window.device_pixel_ratio
  (width, height) = ((@size.0 * ratio).to_int_clamped(), (@size.1 * ratio).to_int_clamped())
  if canvas.width != width { canvas.width = width }
  if canvas.height != height { canvas.height = height }
  pen.set_transform(ratio, 0, 0, ratio, 0, 0)
}

fn paint(pen: Pen) {
  counts = @tumble.landed_counts(@piles)
  prepare(pen)
  paint_sky(pen, @stage)
  paint_soil(pen, @stage)
  paint_range(pen, @stage, garden.depth)
  paint_roots(pen, @stage, garden.peaks, @growth)
  for stake in @standing { paint_post(pen, @stage, stake) }
  paint_over_roots(pen)
  paint_crates(pen, @stage, @piles, counts)
  paint_potatoes(pen)
  paint_frames(pen, @stage, @piles, counts)
  paint_slots(pen, @stage, @piles)
  paint_belt(pen, @stage, @tumble.belt_travel)
  paint_hopper(pen)
  paint_findings(pen)
  paint_counts(pen, @piles, counts)
  paint_plank(pen, @stage, @standing)
  for stake in @standing { paint_sign(pen, @stage, stake) }
}

// The knots and names come once the roots reach the line. They go on last, so nothing covers them.
fn paint_over_roots(pen: Pen) {
  top = top_of_clear_soil(@stage, @standing)
  names = name_roots(@stage, garden.lasting, garden.depth, top, text => label_width(pen, text))
  paint_depth_marks(pen, @stage, garden.survey, garden.depth, names)
  paint_range_tag(pen, @stage, garden.survey, garden.lasting, garden.depth)
  if not have_roots_reached(@stage, garden.depth, @growth) { return }
  paint_strings(pen, names)
  paint_knots(pen, @stage, garden.lasting, garden.depth)
  paint_names(pen, names)
}

// These fade in as the roots finish growing.
fn paint_findings(pen: Pen) {
  pen.global_alpha = (8.0 * @growth - 7.0).clamp(0.0, 1.0)
  lift = F64(garden.measure.length_of(garden.slots.width)) * @piles.rise
  paint_vine(pen, @stage, garden.survey.curves[garden.depth], garden.lasting, lift)
  paint_flags(pen, @piles, garden.flags)
  pen.global_alpha = 1
}

fn paint_potatoes(pen: Pen) {
  for i, potato in @tumble.potatoes {
    if potato.phase == :queued { continue }
    color: Str = if garden.is_washed and garden.harvest.skins.get(i) is some(skin) {
      skin.color
    } else {
      muddy
    }

    paint_potato(pen, i, potato.at, potato.radius, potato.angle, color)
  }
}
