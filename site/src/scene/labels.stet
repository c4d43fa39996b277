// Finds room for the roots' names, and for the tag on the dashed line.
import ../rules/peaks { Peak, Verdict, few_sizes_among }
import ../rules/weight { grams }
import ./leaning { lean_apart }
import ./stage { Point, Stage }

// These are in pixels.
pub const label_height = 20.0
pub const knot_radius = 6.0
const margin = 4.0
const elbow_room = 64.0

// How far a name's middle is from the dashed line. One that's tied needs room for its string.
const upright_offset = 23.0
const tied_offset = 32.0

// A name that's above the line needs this much clear soil over its middle.
const headroom = label_height / 2.0 + 3.0

// `at` is its middle.
pub data Label { text: Text, at: Point, width: F64 }

// Whether it's in the way of something this wide and about as tall, whose middle is at `at`.
pub fn Label.covers(self, at: Point, width: F64) -> Bool {
  2.0 * (at.x - @at.x).abs() < @width + width and (at.y - @at.y).abs() < label_height
}

// `knot` is where the root crosses the dashed line. A name that may not be over it is tied to it.
pub data RootName { label: Label, knot: Point, verdict: Verdict, is_tied: Bool }

pub fn knot_of(stage: Stage, peak: Peak, depth: Int) -> Point {
  Point { x: stage.x_at(peak.hill.peak), y: stage.y_of(depth) }
}

// `lasting` has the peaks that reach the line, lightest first, and no name goes above `top`. A few
// sizes are always named. Strays, and sizes that are too many, are named only where there's room.
pub fn name_roots(
  stage: Stage,
  lasting: [Peak],
  depth: Int,
  top: F64,
  width_of: fn(Str) -> F64,
) -> List<RootName> {
  var names = name_sizes(stage, few_sizes_among(lasting), depth, top, width_of)
  are_sizes_named = not names.is_empty()
  y = row_of_names(stage.y_of(depth), top, is_tied: names.any(name => name.is_tied))
  for peak in lasting {
    if peak.is_size() and are_sizes_named { continue }
    (knot, text) = (knot_of(stage, peak, depth), grams(peak.name))
    label = inside(stage, Label { text, at: Point { x: knot.x, y }, width: width_of(text) })
    if stands_alone(stage, knot, lasting)
        and not names.any(name => name.label.covers(label.at, label.width)) {
      names.push(RootName { label, knot, verdict: peak.verdict, is_tied: false })
    }
  }

  names
}

// Crowded names lean apart, and then all of them are tied to their knots.
fn name_sizes(
  stage: Stage,
  sizes: [Peak],
  depth: Int,
  top: F64,
  width_of: fn(Str) -> F64,
) -> List<RootName> {
  texts = sizes.map(size => grams(size.name))
  widths = texts.map(text => width_of(text))
  widest = widths.max() else return []
  xs = across(stage, sizes)
  leaned = lean_apart(xs, margin + widest, stage.width)
  is_tied = List.filled_by(xs.size, i => (leaned[i] - xs[i]).abs()).any(lean => lean > margin)
  y = row_of_names(stage.y_of(depth), top, is_tied)
  List.filled_by(sizes.size, i => {
    label = Label { text: texts[i], at: Point { x: leaned[i], y }, width: widths[i] }
    RootName { label, knot: knot_of(stage, sizes[i], depth), verdict: :sturdy, is_tied }
  })
}

// The names go above the line if they can, where they won't hide the roots' tips.
fn row_of_names(line: F64, top: F64, is_tied: Bool) -> F64 {
  offset = if is_tied { tied_offset } else { upright_offset }
  if line - offset - headroom > top { line - offset } else { line + offset }
}

// Whether a knot is the only one of theirs that's anywhere near.
fn stands_alone(stage: Stage, knot: Point, lasting: [Peak]) -> Bool {
  lasting.count(peak => (stage.x_at(peak.hill.peak) - knot.x).abs() < elbow_room) == 1
}

// It's at the left end of the line, unless it would hide a size's knot there.
pub fn place_range_tag(stage: Stage, lasting: [Peak], depth: Int, text: Str, width: F64) -> Label {
  y = stage.y_of(depth)
  at_left = inside(stage, Label { text, at: Point { x: 0.0, y }, width })
  sizes = across(stage, few_sizes_among(lasting))
  clearance = 2.0 * (knot_radius + 2.0)
  if not sizes.any(x => at_left.covers(Point { x, y }, clearance)) { return at_left }

  // It hides a stray's knot only if it has to, and is squeezed if even that isn't enough.
  among_all = widest_gap(across(stage, lasting), stage.width)
  (from, to) = if among_all.1 - among_all.0 >= width + clearance {
    among_all
  } else {
    widest_gap(sizes, stage.width)
  }

  Label { text, at: Point { x: (from + to) / 2.0, y }, width: min(width, to - from - clearance) }
}

fn across(stage: Stage, peaks: [Peak]) -> List<F64> {
  peaks.map(peak => stage.x_at(peak.hill.peak))
}

// The ends of the longest stretch from 0 to `width` that has none of `xs`, which are in order.
fn widest_gap(xs: [F64], width: F64) -> (F64, F64) {
  var widest = (xs.last() else 0.0, width), from = 0.0
  for to in xs {
    if to - from > widest.1 - widest.0 { widest = (from, to) }
    from = to
  }

  widest
}

fn inside(stage: Stage, label: Label) -> Label {
  least = margin + label.width / 2.0
  Label {
    ..label,
    at: Point { x: max(min(label.at.x, stage.width - least), least), y: label.at.y },
  }
}
