// Strokes that all the painters use.
import browser
import math { tau }

pub type Pen = CanvasRenderingContext2D

pub fn box(pen: Pen, x: F64, y: F64, width: F64, height: F64, color: Str) {
  pen.fill_style = color
  pen.fill_rect(x, y, width, height)
}

pub fn disc(pen: Pen, x: F64, y: F64, radius: F64, color: Str) {
  pen.fill_style = color
  pen.begin_path()
  pen.arc(x, y, radius, 0, tau)
  pen.fill()
}

pub fn line(pen: Pen, from: (F64, F64), to: (F64, F64), width: F64, color: Str) {
  pen.begin_path()
  pen.move_to(from.0, from.1)
  pen.line_to(to.0, to.1)
  stroke(pen, width, color)
}

pub fn stroke(pen: Pen, width: F64, color: Str) {
  pen.stroke_style = color
  pen.line_width = width
  pen.stroke()
}

pub fn polygon(pen: Pen, corners: [(F64, F64)], color: Str) {
  pen.fill_style = color
  pen.begin_path()
  for corner in corners { pen.line_to(corner.0, corner.1) }
  pen.close_path()
  pen.fill()
}

// Sets the font and the ends of lines, which are the same all over the picture.
pub fn prepare(pen: Pen) {
  pen.font = "600 12px system-ui, sans-serif"
  pen.text_baseline = :middle
  pen.line_cap = :round
  pen.line_join = :round
}

pub fn write(
  pen: Pen,
  text: Str,
  x: F64,
  y: F64,
  color: Str,
  align: CanvasTextAlign = :center,
  outline: Str? = none,
) {
  pen.text_align = align
  if outline is some(edge) {
    pen.stroke_style = edge
    pen.line_width = 3.5
    pen.stroke_text(text, x, y)
  }

  pen.fill_style = color
  pen.fill_text(text, x, y)
}

pub fn dashes(pen: Pen, from: (F64, F64), to: (F64, F64), width: F64, color: Str) {
  pen.save()
  pen.set_line_dash([2.0 * width, 3.5 * width])
  line(pen, from, to, width, color)
  pen.restore()
}
