// The roots with their knots and strings, and the stated range of smoothing that they have to reach
// through.
import browser
import ../rules/peaks { Peak }
import ../scene/labels { RootName, knot_of, knot_radius, label_height }
import ../scene/quirk { quirk }
import ../scene/stage { Stage }
import ./colors { color_of, cream, ink }
import ./pen { Pen, box, dashes, disc, line, stroke }

pub fn paint_range(pen: Pen, stage: Stage, depth: Int) {
  (top, bottom) = (stage.soil_top(), stage.y_of(depth))
  box(pen, 0.0, top, stage.width, bottom - top, "#ffd9a01c")
  dashes(pen, (0.0, bottom), (stage.width, bottom), 1.5, cream)
}

// `growth` goes from 0 to 1 as the roots push down.
fn levels_grown(stage: Stage, growth: F64) -> Size {
  (growth * F64(stage.level_count)).to_int_clamped(low: 0)
}

pub fn have_roots_reached(stage: Stage, depth: Int, growth: F64) -> Bool {
  depth < levels_grown(stage, growth)
}

pub fn paint_roots(pen: Pen, stage: Stage, peaks: [Peak], growth: F64) {
  for number, peak in peaks {
    paint_root(pen, stage, peak, number, levels_grown(stage, growth))
  }
}

fn paint_root(pen: Pen, stage: Stage, peak: Peak, number: Int, grown: Size) {
  color = color_of(peak.verdict)
  thickening = (if peak.is_size() { 0.24 } else { 0.16 }) * min(stage.width / 700.0, 1.0)
  path = peak.root.path.first_items(grown)
  var from = (stage.x_at(peak.root.path[0].peak), stage.soil_top() - 2.0)
  for level, hill in path {
    // A root wanders by a pixel or so, or it would look like a wire.
    wander = 1.4 * (F64(level) * 0.8 + 6.0 * quirk(number, 1)).sin()
    to = (stage.x_at(hill.peak) + wander, stage.y_of(level))
    levels_left = F64(path.size - level)
    line(pen, from, to, 1.3 + thickening * levels_left, color)
    paint_hair(pen, to, number * 100 + level, 2.0 + 4.0 * thickening * levels_left, color)
    from = to
  }
}

fn paint_hair(pen: Pen, from: (F64, F64), hair: Int, longest: F64, color: Str) {
  (x, y) = from
  length = longest * quirk(hair, 2)
  reach = if hair % 2 == 0 { length } else { -length }
  pen.begin_path()
  pen.move_to(x, y)
  pen.quadratic_curve_to(x + 0.7 * reach, y, x + reach, y + 0.7 * length)
  stroke(pen, 0.8, "{color}70")
}

// Where knots are crowded, a size's is on top.
pub fn paint_knots(pen: Pen, stage: Stage, lasting: [Peak], depth: Int) {
  for peak in lasting.sorted_by(peak => peak.is_size()) {
    (knot, color) = (knot_of(stage, peak, depth), color_of(peak.verdict))
    disc(pen, knot.x, knot.y, 11.0, "{color}44")
    disc(pen, knot.x, knot.y, knot_radius, color)
  }
}

// A string runs from a knot to the middle of its name's nearer edge.
pub fn paint_strings(pen: Pen, names: [RootName]) {
  for name in names {
    if not name.is_tied { continue }
    (knot, at) = (name.knot, name.label.at)
    edge = if at.y < knot.y { at.y + label_height / 2.0 } else { at.y - label_height / 2.0 }
    line(pen, (knot.x, knot.y), (at.x, edge), 4.5, ink)
    line(pen, (knot.x, knot.y), (at.x, edge), 1.8, cream)
  }
}
