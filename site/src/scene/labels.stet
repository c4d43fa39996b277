// Finds room for the roots' names, and for the tag on the dashed line.
import ../rules/peaks { Peak, Verdict, few_sizes_among }
import ../rules/weight { grams }
import ./stage { Point, Stage }
import ./stakes { Stake, room_for_sign, stake_depth }

// These are in pixels.
pub const label_height = 20.0
pub const knot_radius = 6.0
const margin = 4.0
const elbow_room = 64.0

// `at` is its middle.
pub data Label { text: Text, at: Point, width: F64 }

// Whether it's in the way of something this wide and about as tall, whose middle is at `at`.
pub fn Label.covers(self, at: Point, width: F64) -> Bool {
  2.0 * (at.x - @at.x).abs() < @width + width and (at.y - @at.y).abs() < label_height
}

// `knot` is where the root crosses the dashed line. A name that may not be over it is tied to it.
pub data RootName { label: Label, knot: Point, verdict: Verdict, is_tied: Bool }

pub fn knot_of(stage: Stage, peak: Peak, depth: Int) -> Point {
  Point { x: stage.x_at(peak.hill.peak), y: stage.y_of(depth) }
}

// `lasting` has the peaks that reach the line, lightest first. Crowded sizes' names lean apart.
pub fn name_roots(
  stage: Stage,
  lasting: [Peak],
  depth: Int,
  stakes: [Stake],
  width_of: fn(Str) -> F64,
) -> List<RootName> {
  sizes = few_sizes_among(lasting)
  xs = across(stage, sizes)
  pitch = margin + (sizes.map(size => width_of(grams(size.name))).max() else 0.0)
  leaned = List.filled_by(xs.size, i => room_for_sign(xs, i, pitch, stage.width))
  is_tied = List.filled_by(xs.size, i => (leaned[i] - xs[i]).abs()).any(lean => lean > margin)

  // They go above if they can, where they won't hide the roots' tips. Strings need more room.
  (line, offset) = (stage.y_of(depth), if is_tied { 32.0 } else { 23.0 })
  top = stage.soil_top() + (if stakes.is_empty() { 0.0 } else { stake_depth })
  y = if line - offset - 13.0 > top { line - offset } else { line + offset }
  var names = List.filled_by(sizes.size, i => {
    text = grams(sizes[i].name)
    label = Label { text, at: Point { x: leaned[i], y }, width: width_of(text) }
    RootName { label, knot: knot_of(stage, sizes[i], depth), verdict: :sturdy, is_tied }
  })

  for peak in lasting {
    if peak.is_size() and not sizes.is_empty() { continue }
    (knot, text) = (knot_of(stage, peak, depth), grams(peak.name))
    label = inside(stage, Label { text, at: Point { x: knot.x, y }, width: width_of(text) })
    if lasting.count(other => (stage.x_at(other.hill.peak) - knot.x).abs() < elbow_room) == 1
        and not names.any(name => name.label.covers(label.at, label.width)) {
      names.push(RootName { label, knot, verdict: peak.verdict, is_tied: false })
    }
  }

  names
}

// It's at the left end of the line, unless it would hide a size's knot there.
pub fn place_range_tag(stage: Stage, lasting: [Peak], depth: Int, text: Str, width: F64) -> Label {
  y = stage.y_of(depth)
  at_left = inside(stage, Label { text, at: Point { x: 0.0, y }, width })
  sizes = across(stage, few_sizes_among(lasting))
  clearance = 2.0 * (knot_radius + 2.0)
  if not sizes.any(x => at_left.covers(Point { x, y }, clearance)) { return at_left }

  // It hides a stray's knot only if it has to, and is squeezed if even that isn't enough.
  among_all = widest_gap(across(stage, lasting), stage.width)
  (from, to) = if among_all.1 - among_all.0 >= width + clearance {
    among_all
  } else {
    widest_gap(sizes, stage.width)
  }

  Label { text, at: Point { x: (from + to) / 2.0, y }, width: min(width, to - from - clearance) }
}

fn across(stage: Stage, peaks: [Peak]) -> List<F64> {
  peaks.map(peak => stage.x_at(peak.hill.peak))
}

// The ends of the longest stretch from 0 to `width` that has none of `xs`, which are in order.
fn widest_gap(xs: [F64], width: F64) -> (F64, F64) {
  var widest = (xs.last() else 0.0, width), from = 0.0
  for to in xs {
    if to - from > widest.1 - widest.0 { widest = (from, to) }
    from = to
  }

  widest
}

fn inside(stage: Stage, label: Label) -> Label {
  least = margin + label.width / 2.0
  Label {
    ..label,
    at: Point { x: max(min(label.at.x, stage.width - least), least), y: label.at.y },
  }
}
