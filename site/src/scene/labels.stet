// Finds room for the roots' names, and for the tag on the dashed line.
import ../rules/survey { Peak, Verdict }
import ../rules/weight { grams }
import ./stage { Point, Stage }

// These are in pixels.
pub const label_height = 20.0
const margin = 4.0
const elbow_room = 64.0

// `at` is its middle.
pub data Label { text: Text, at: Point, width: F64 }

// `knot` is where the root crosses the dashed line.
pub data RootName { label: Label, knot: Point, verdict: Verdict }

pub fn knot_of(stage: Stage, peak: Peak, depth: Int) -> Point {
  Point { x: stage.x_at(peak.hill.peak), y: stage.y_of(depth) }
}

// `lasting` has the peaks that reach the line, lightest first.
pub fn name_roots(
  stage: Stage,
  lasting: [Peak],
  depth: Int,
  width_of: fn(Str) -> F64,
) -> List<RootName> {
  // They go above if they can, where they won't hide the roots' tips.
  line = stage.y_of(depth)
  y = if line - 36.0 > stage.soil_top() { line - 23.0 } else { line + 23.0 }
  var names = List<RootName>()
  for peak in lasting {
    (knot, text) = (knot_of(stage, peak, depth), grams(peak.name))
    if lasting.count(other => (stage.x_at(other.hill.peak) - knot.x).abs() < elbow_room) == 1 {
      label = inside(stage, Label { text, at: Point { x: knot.x, y }, width: width_of(text) })
      names.push(RootName { label, knot, verdict: peak.verdict })
    }
  }

  names
}

pub fn place_range_tag(stage: Stage, lasting: [Peak], depth: Int, text: Str, width: F64) -> Label {
  inside(stage, Label { text, at: Point { x: 0.0, y: stage.y_of(depth) }, width })
}

fn inside(stage: Stage, label: Label) -> Label {
  least = margin + label.width / 2.0
  Label {
    ..label,
    at: Point { x: max(min(label.at.x, stage.width - least), least), y: label.at.y },
  }
}
