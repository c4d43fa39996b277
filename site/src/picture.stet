// The canvas, and the order in which it's painted.
import browser
import ./garden
import ./paint/crates { paint_crates, paint_frames }
import ./paint/pen { Pen, prepare }
import ./paint/potatoes { muddy, paint_potato }
import ./paint/scenery { paint_plank, paint_sky, paint_soil }
import ./scene/piles { Piles }
import ./scene/stage { Stage }

var size = (900.0, 620.0)
var is_stale = true

live stage = Stage {
  width: @size.0,
  height: @size.1,
  ruler: garden.survey.ruler,
  level_count: garden.survey.curves.size,
}

live piles = Piles(@stage, garden.harvest.weights, garden.bins)

task notice_changes {
  restart on @piles

  @is_stale = true
}

pub view Picture() {
  <canvas role="img" aria-label="The sorting belt" on.mount={await keep_painted(element)}></canvas>
}

fn keep_painted(canvas: HTMLCanvasElement) {
  pen = canvas.get_context("2d") else return
  measure(canvas)
  ResizeObserver(_ => measure(canvas)).observe(canvas)
  loop {
    await until @is_stale
    _ = await Window.next_frame()
    @is_stale = false
    match_screen(canvas, pen)
    paint(pen)
  }
}

fn measure(canvas: HTMLCanvasElement) {
  if canvas.client_width > 0 {
    @size = (F64(canvas.client_width), F64(canvas.client_height))
  }
}

// Gives the canvas one pixel for each of the screen's, so that it's sharp.
fn match_screen(canvas: HTMLCanvasElement, pen: Pen) {
  ratio = window.device_pixel_ratio
  (width, height) = ((@size.0 * ratio).to_int_clamped(), (@size.1 * ratio).to_int_clamped())
  if canvas.width != width { canvas.width = width }
  if canvas.height != height { canvas.height = height }
  pen.set_transform(ratio, 0, 0, ratio, 0, 0)
}

fn paint(pen: Pen) {
  counts = @piles.crates.map(crate => crate.count)
  prepare(pen)
  paint_sky(pen, @stage)
  paint_soil(pen, @stage)
  paint_crates(pen, @stage, @piles, counts)
  for potato, spot in @piles.spots { paint_potato(pen, potato, spot.at, spot.radius, 0.0, muddy) }
  paint_frames(pen, @stage, @piles, counts)
  paint_plank(pen, @stage)
}
