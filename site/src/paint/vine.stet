// The smoothed curve at the end of the stated range, as a vine that flowers at each sturdy peak.
import browser
import math { tau }
import ../rules/curve { Curve }
import ../rules/peaks { Peak }
import ../scene/stage { Point, Stage }
import ./colors { color_of, gold }
import ./pen { Pen, dashes, disc, stroke }

const leaf_green = "#3f7d2c"
const segment_length = 3.0
const segments_between_leaves = 11

// `lift` turns a density into pixels, on the same scale as the piles.
pub fn paint_vine(pen: Pen, stage: Stage, curve: Curve, lasting: [Peak], lift: F64) {
  // With very little smoothing, the spikes would go through the belt, so they're scaled to fit.
  tallest = lasting.map(peak => curve.density_at(peak.hill.peak)).max() else return
  fitted = min(lift, (stage.pile_room() + 30.0) / tallest)
  count = (stage.width / segment_length).to_int_clamped(low: 1)
  (from, to) = (stage.ruler.from, stage.ruler.to)
  paint_stem(
    pen,
    List.filled_by(count + 1, i => point_on(stage, curve, from + (to - from) * i / count, fitted)),
  )
  for peak in lasting {
    top = point_on(stage, curve, peak.hill.peak, fitted)
    dashes(pen, (top.x, top.y), (top.x, stage.ground()), 1.5, "#fff6e0cc")
    if peak.is_size() { paint_flower(pen, top) } else { paint_bud(pen, top) }
  }
}

fn point_on(stage: Stage, curve: Curve, place: Int, lift: F64) -> Point {
  Point { x: stage.x_at(place), y: stage.ground() - curve.density_at(place) * lift }
}

fn paint_stem(pen: Pen, points: [Point]) {
  pen.begin_path()
  for point in points { pen.line_to(point.x, point.y) }
  stroke(pen, 6.0, "#f4fadfaa")
  stroke(pen, 3.0, leaf_green)
  for i in 1..points.size by segments_between_leaves {
    (before, here) = (points[i - 1], points[i])
    angle = (here.y - before.y).atan2(here.x - before.x) + (if i % 2 == 0 { 0.8 } else { -0.8 })
    pen.begin_path()
    pen.ellipse(here.x + 7.0 * angle.cos(), here.y + 7.0 * angle.sin(), 6.5, 3, angle, 0, tau)
    pen.fill_style = "#6aab45"
    pen.fill()
    stroke(pen, 1.0, leaf_green)
  }
}

fn paint_flower(pen: Pen, at: Point) {
  for petal in 0..5 {
    angle = tau * F64(petal) / 5.0
    (x, y) = (at.x + 7.0 * angle.sin(), at.y - 7.0 * angle.cos())
    disc(pen, x, y, 6.0, "#8b76a8")
    disc(pen, x, y, 5.0, "#ffffff")
  }

  disc(pen, at.x, at.y, 4.5, gold)
}

fn paint_bud(pen: Pen, at: Point) {
  disc(pen, at.x, at.y, 5.5, leaf_green)
  disc(pen, at.x, at.y, 4.0, color_of(:stray))
}
