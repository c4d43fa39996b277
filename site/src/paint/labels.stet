// All that's written in the soil.
import browser
import ../rules/peaks { Peak }
import ../rules/survey { Survey }
import ../scene/labels { Label, RootName, label_height, place_range_tag }
import ../scene/stage { Point, Stage }
import ./colors { color_of, cream, ink }
import ./pen { Pen, stroke, write }

// The marks have a dark outline, since roots run behind them on a narrow screen. One that a name
// would partly cover is left off.
pub fn paint_depth_marks(pen: Pen, stage: Stage, survey: Survey, depth: Int, names: [RootName]) {
  bottom = stage.y_of(depth)
  for level in 2..survey.curves.size - 1 by 5 {
    (y, text) = (stage.y_of(level), stage.ruler.measure.length_text(survey.curves[level].smoothing))
    width = pen.measure_text(text).width
    is_covered = names.any(name => name.label.covers(Point { x: 8.0 + width / 2.0, y }, width))
    if (y - bottom).abs() > 16.0 and not is_covered {
      write(pen, text, 8.0, y, "#d3bd9c", align: :left, outline: "#3a281b")
    }
  }

  write(pen, "↓ more smoothing", 8.0, stage.height - 10.0, "#d3bd9c", align: :left)
}

// The tag on the dashed line says at what smoothing the range ends.
pub fn paint_range_tag(pen: Pen, stage: Stage, survey: Survey, lasting: [Peak], depth: Int) {
  text = "↕ {stage.ruler.measure.length_text(survey.curves[depth].smoothing)}"
  paint_label(pen, place_range_tag(stage, lasting, depth, text, label_width(pen, text)), cream)
}

pub fn paint_names(pen: Pen, names: [RootName]) {
  for name in names { paint_label(pen, name.label, color_of(name.verdict)) }
}

pub fn label_width(pen: Pen, text: Str) -> F64 { pen.measure_text(text).width + 16.0 }

// A few words on a rounded label.
fn paint_label(pen: Pen, label: Label, color: Str) {
  Label { text, at, width } = label
  pen.fill_style = color
  pen.begin_path()
  pen.round_rect(at.x - width / 2.0, at.y - label_height / 2.0, width, label_height, 10.0)
  pen.fill()
  stroke(pen, 1.0, "#3a2a1c66")
  pen.text_align = :center
  pen.fill_style = ink
  pen.fill_text(text, at.x, at.y + 1.0, max_width: width - 12.0)
}
