import browser
import math { tau }
import ../scene/quirk { quirk }
import ../scene/stage { Point }
import ./pen { Pen, disc, stroke }

pub const muddy = "#cfa56e"

// How many bulges make up an outline.
const lumps = 7

// `potato` is its position in the harvest, which gives it a shape of its own.
pub fn paint_potato(pen: Pen, potato: Int, at: Point, radius: F64, angle: F64, color: Str) {
  pen.save()
  pen.translate(at.x, at.y)
  pen.scale(radius, radius)
  pen.rotate(angle)
  trace_outline(pen, potato)
  pen.fill_style = color
  pen.fill()
  stroke(pen, min(1.0 / radius, 0.16), "#4a2f16cc")
  for eye in 0..3 {
    disc(pen, 0.45 * F64(eye - 1), 0.8 * quirk(potato, 20 + eye) - 0.35, 0.07, "#4a2f1699")
  }

  // The light comes from above, whichever way up the potato is.
  pen.rotate(-angle)
  disc(pen, -0.18, -0.25, 0.4, "#ffffff2e")
  pen.restore()
}

fn trace_outline(pen: Pen, potato: Int) {
  pen.begin_path()
  for i in 0..=lumps {
    (here, next) = (lump(potato, i % lumps), lump(potato, (i + 1) % lumps))
    (x, y) = ((here.x + next.x) / 2.0, (here.y + next.y) / 2.0)
    if i == 0 { pen.move_to(x, y) } else { pen.quadratic_curve_to(here.x, here.y, x, y) }
  }
}

fn lump(potato: Int, index: Int) -> Point {
  angle = tau * F64(index) / F64(lumps)
  reach = 1.04 + 0.24 * quirk(potato, 10 + index)
  Point { x: reach * angle.cos(), y: 0.82 * reach * angle.sin() }
}
