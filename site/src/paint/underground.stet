// The roots, and the stated range of smoothing that they have to reach through.
import browser
import ../rules/survey { Peak, Survey, Verdict }
import ../scene/labels { knot_of, name_roots, place_range_tag }
import ../scene/quirk { quirk }
import ../scene/stage { Stage }
import ./pen { Pen, box, cream, dashes, disc, gold, line, stroke, tag, tag_width, write }

pub table color_of(verdict: Verdict) -> Str {
  :sturdy   => gold
  :stray    => "#b7c9f2"
  :fleeting => "#cdb797"
}

pub fn paint_range(pen: Pen, stage: Stage, depth: Int) {
  (top, bottom) = (stage.soil_top(), stage.y_of(depth))
  box(pen, 0.0, top, stage.width, bottom - top, "#ffd9a01c")
  dashes(pen, (0.0, bottom), (stage.width, bottom), 1.5, cream)
}

// The marks have a dark outline, since roots run behind them on a narrow screen.
pub fn paint_depth_marks(pen: Pen, stage: Stage, survey: Survey, peaks: [Peak], depth: Int) {
  bottom = stage.y_of(depth)
  for level in 2..survey.curves.size - 1 by 5 {
    y = stage.y_of(level)
    if (y - bottom).abs() > 16.0 {
      write(
        pen,
        stage.ruler.measure.length_text(survey.curves[level].smoothing),
        8.0,
        y,
        "#d3bd9c",
        align: :left,
        outline: "#3a281b",
      )
    }
  }

  write(pen, "↓ more smoothing", 8.0, stage.height - 10.0, "#d3bd9c", align: :left)
  range = "↕ {stage.ruler.measure.length_text(survey.curves[depth].smoothing)}"
  lasting = peaks.filter(peak => peak.verdict != :fleeting)
  tag(pen, place_range_tag(stage, lasting, depth, range, tag_width(pen, range)), cream)
}

// `growth` goes from 0 to 1 as the roots push down.
pub fn paint_roots(pen: Pen, stage: Stage, peaks: [Peak], depth: Int, growth: F64) {
  grown = (growth * F64(stage.level_count)).to_int_clamped(low: 0)
  for number, peak in peaks { paint_root(pen, stage, peak, number, grown) }
  if depth < grown {
    paint_knots(pen, stage, peaks.filter(peak => peak.verdict != :fleeting), depth)
  }
}

// There's a knot where a root crosses the end of the range, with a label if there's room for one.
fn paint_knots(pen: Pen, stage: Stage, lasting: [Peak], depth: Int) {
  for peak in lasting {
    (knot, color) = (knot_of(stage, peak, depth), color_of(peak.verdict))
    disc(pen, knot.x, knot.y, 11.0, "{color}44")
    disc(pen, knot.x, knot.y, 6.0, color)
  }

  for name in name_roots(stage, lasting, depth, text => tag_width(pen, text)) {
    tag(pen, name.label, color_of(name.verdict))
  }
}

fn paint_root(pen: Pen, stage: Stage, peak: Peak, number: Int, grown: Size) {
  color = color_of(peak.verdict)
  thickening = (if peak.verdict == :sturdy { 0.24 } else { 0.16 }) * min(stage.width / 700.0, 1.0)
  path = peak.root.path.first_items(grown)
  var from = (stage.x_at(peak.root.path[0].peak), stage.soil_top() - 2.0)
  for level, hill in path {
    // A root wanders by a pixel or so, or it would look like a wire.
    wander = 1.4 * (F64(level) * 0.8 + 6.0 * quirk(number, 1)).sin()
    to = (stage.x_at(hill.peak) + wander, stage.y_of(level))
    levels_left = F64(path.size - level)
    line(pen, from, to, 1.3 + thickening * levels_left, color)
    paint_hair(pen, to, number * 100 + level, 2.0 + 4.0 * thickening * levels_left, color)
    from = to
  }
}

fn paint_hair(pen: Pen, from: (F64, F64), hair: Int, longest: F64, color: Str) {
  (x, y) = from
  length = longest * quirk(hair, 2)
  reach = if hair % 2 == 0 { length } else { -length }
  pen.begin_path()
  pen.move_to(x, y)
  pen.quadratic_curve_to(x + 0.7 * reach, y, x + reach, y + 0.7 * length)
  stroke(pen, 0.8, "{color}70")
}
