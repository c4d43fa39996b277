// The roots, and the stated range of smoothing that they have to reach through.
import browser
import ../rules/peaks { Peak, Verdict }
import ../rules/survey { Survey }
import ../scene/labels { RootName, knot_of, knot_radius, label_height, name_roots, place_range_tag }
import ../scene/quirk { quirk }
import ../scene/stage { Point, Stage }
import ../scene/stakes { Stake, top_of_clear_soil }
import ./pen { Pen, box, cream, dashes, disc, gold, ink, line, stroke, tag, tag_width, write }

pub table color_of(verdict: Verdict) -> Str {
  :sturdy   => gold
  :stray    => "#b7c9f2"
  :fleeting => "#cdb797"
}

pub fn paint_range(pen: Pen, stage: Stage, depth: Int) {
  (top, bottom) = (stage.soil_top(), stage.y_of(depth))
  box(pen, 0.0, top, stage.width, bottom - top, "#ffd9a01c")
  dashes(pen, (0.0, bottom), (stage.width, bottom), 1.5, cream)
}

// All that's written in the soil. The knots and names go on last, so that nothing covers them.
pub fn paint_labels(
  pen: Pen,
  stage: Stage,
  survey: Survey,
  lasting: [Peak],
  depth: Int,
  stakes: [Stake],
  growth: F64,
) {
  names = name_roots(
    stage,
    lasting,
    depth,
    top_of_clear_soil(stage, stakes),
    text => tag_width(pen, text),
  )
  paint_depth_marks(pen, stage, survey, depth, names)
  range = "↕ {stage.ruler.measure.length_text(survey.curves[depth].smoothing)}"
  tag(pen, place_range_tag(stage, lasting, depth, range, tag_width(pen, range)), cream)
  if depth >= levels_grown(stage, growth) { return }
  for name in names {
    if name.is_tied { paint_string(pen, name) }
  }

  // Where knots are crowded, a size's is on top.
  for peak in lasting.sorted_by(peak => peak.is_size()) {
    (knot, color) = (knot_of(stage, peak, depth), color_of(peak.verdict))
    disc(pen, knot.x, knot.y, 11.0, "{color}44")
    disc(pen, knot.x, knot.y, knot_radius, color)
  }

  for name in names { tag(pen, name.label, color_of(name.verdict)) }
}

// The marks have a dark outline, since roots run behind them on a narrow screen. One that a name
// would partly cover is left off.
fn paint_depth_marks(pen: Pen, stage: Stage, survey: Survey, depth: Int, names: [RootName]) {
  bottom = stage.y_of(depth)
  for level in 2..survey.curves.size - 1 by 5 {
    (y, text) = (stage.y_of(level), stage.ruler.measure.length_text(survey.curves[level].smoothing))
    width = pen.measure_text(text).width
    is_covered = names.any(name => name.label.covers(Point { x: 8.0 + width / 2.0, y }, width))
    if (y - bottom).abs() > 16.0 and not is_covered {
      write(pen, text, 8.0, y, "#d3bd9c", align: :left, outline: "#3a281b")
    }
  }

  write(pen, "↓ more smoothing", 8.0, stage.height - 10.0, "#d3bd9c", align: :left)
}

// It runs from the knot to the middle of the name's nearer edge.
fn paint_string(pen: Pen, name: RootName) {
  (knot, at) = (name.knot, name.label.at)
  edge = if at.y < knot.y { at.y + label_height / 2.0 } else { at.y - label_height / 2.0 }
  line(pen, (knot.x, knot.y), (at.x, edge), 4.5, ink)
  line(pen, (knot.x, knot.y), (at.x, edge), 1.8, cream)
}

// `growth` goes from 0 to 1 as the roots push down.
fn levels_grown(stage: Stage, growth: F64) -> Size {
  (growth * F64(stage.level_count)).to_int_clamped(low: 0)
}

pub fn paint_roots(pen: Pen, stage: Stage, peaks: [Peak], growth: F64) {
  for number, peak in peaks {
    paint_root(pen, stage, peak, number, levels_grown(stage, growth))
  }
}

fn paint_root(pen: Pen, stage: Stage, peak: Peak, number: Int, grown: Size) {
  color = color_of(peak.verdict)
  thickening = (if peak.is_size() { 0.24 } else { 0.16 }) * min(stage.width / 700.0, 1.0)
  path = peak.root.path.first_items(grown)
  var from = (stage.x_at(peak.root.path[0].peak), stage.soil_top() - 2.0)
  for level, hill in path {
    // A root wanders by a pixel or so, or it would look like a wire.
    wander = 1.4 * (F64(level) * 0.8 + 6.0 * quirk(number, 1)).sin()
    to = (stage.x_at(hill.peak) + wander, stage.y_of(level))
    levels_left = F64(path.size - level)
    line(pen, from, to, 1.3 + thickening * levels_left, color)
    paint_hair(pen, to, number * 100 + level, 2.0 + 4.0 * thickening * levels_left, color)
    from = to
  }
}

fn paint_hair(pen: Pen, from: (F64, F64), hair: Int, longest: F64, color: Str) {
  (x, y) = from
  length = longest * quirk(hair, 2)
  reach = if hair % 2 == 0 { length } else { -length }
  pen.begin_path()
  pen.move_to(x, y)
  pen.quadratic_curve_to(x + 0.7 * reach, y, x + reach, y + 0.7 * length)
  stroke(pen, 0.8, "{color}70")
}
