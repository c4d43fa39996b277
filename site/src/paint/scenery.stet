// The sky, the soil, and the plank between them.
import browser
import ../rules/weight { grams }
import ../scene/quirk { quirk }
import ../scene/stage { Stage, plank_height }
import ../scene/stakes { Stake }
import ./colors { ink }
import ./pen { Pen, box, disc, line, write }

pub fn paint_sky(pen: Pen, stage: Stage) {
  sky = pen.create_linear_gradient(0, 0, 0, stage.ground())
  sky.add_color_stop(0, "#c5e2e6")
  sky.add_color_stop(0.8, "#fbf3d9")
  pen.fill_style = sky
  pen.fill_rect(0, 0, stage.width, stage.ground())
  paint_hills(pen, stage, 84.0, 150.0, "#e3e8c3")
  paint_hills(pen, stage, 42.0, 105.0, "#cfdca8")
}

fn paint_hills(pen: Pen, stage: Stage, height: F64, breadth: F64, color: Str) {
  pen.fill_style = color
  pen.begin_path()
  pen.move_to(0, stage.ground())
  for i in 0..=60 {
    x = stage.width * F64(i) / 60.0
    pen.line_to(x, stage.ground() - height * (1.0 + 0.3 * (x / breadth + height).sin()))
  }

  pen.line_to(stage.width, stage.ground())
  pen.fill()
}

pub fn paint_soil(pen: Pen, stage: Stage) {
  (top, depth) = (stage.ground(), stage.height - stage.ground())
  soil = pen.create_linear_gradient(0, top, 0, stage.height)
  soil.add_color_stop(0, "#4d3423")
  soil.add_color_stop(1, "#24170f")
  pen.fill_style = soil
  pen.fill_rect(0, top, stage.width, depth)
  for grain in 0..(stage.width / 5.0).to_int_clamped() {
    radius = 0.7 + 3.5 * quirk(grain, 3).powi(6)
    disc(pen, stage.width * quirk(grain, 1), top + depth * quirk(grain, 2), radius, "#ffe2b412")
  }
}

// A figure that a stake's sign would partly cover is left off.
pub fn paint_plank(pen: Pen, stage: Stage, stakes: [Stake]) {
  top = stage.ground()
  box(pen, 0.0, top, stage.width, plank_height, "#e6c78f")
  box(pen, 0.0, top, stage.width, 2.0, "#7a5430")
  box(pen, 0.0, top + plank_height - 2.0, stage.width, 2.0, "#b8925a")
  for mark in stage.ruler.marks((stage.width / 56.0).to_int_clamped(low: 3)) {
    x = stage.x_of(mark)
    line(pen, (x, top + 1.0), (x, top + 6.0), 1.5, ink)
    is_covered = stakes.any(stake => stake.covers(x, pen.measure_text(grams(mark)).width))
    if 20.0 < x < stage.width - 20.0 and not is_covered {
      write(pen, grams(mark), x, top + 16.0, ink)
    }
  }
}
