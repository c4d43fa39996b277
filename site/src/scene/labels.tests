import random
import ../rules/helpers { peak_at }
import ../rules/ruler { Ruler }
import ./stakes { stand_stakes, top_of_clear_soil }

// The ruler runs from 0 g to 1,200 g.
fn stage_of(width: F64) -> Stage {
  ruler = Ruler { from: 0, to: 120000, spread: 100000, notch: 1000 }
  Stage { width, height: 480.0, ruler, level_count: 40 }
}

// This is a little wider than the page's letters.
fn width_of(text: Str) -> F64 { 16.0 + 8.0 * F64(text.char_count()) }

// One to three sizes and up to four strays, in a huddle or all along the ruler.
fn random_peaks(edit rng: random.Rng) -> List<Peak> {
  length = [100, 10000, 100000][rng.below(3)]
  from = 10000 + rng.below(100001 - length)
  sizes = rng.between(1, 3)
  List
    .filled_by(sizes + rng.below(5), i => {
      peak_at(from + rng.below(length), if i < sizes { :sturdy } else { :stray })
    })
    .sorted_by(peak => peak.weight)
}

fn is_clear_of(label: Label, at: Point, width: F64, height: F64) -> Bool {
  2.0 * (label.at.x - at.x).abs() >= label.width + width
    or 2.0 * (label.at.y - at.y).abs() >= 20.0 + height
}

test "up to three sizes all have names, in order, and no label hides another or a size's knot" (
  luck: Int,
) {
  var rng = random.new(luck)
  stage = stage_of([296.0, 366.0, 880.0][rng.below(3)])
  (peaks, depth) = (random_peaks(edit rng), rng.between(1, 39))
  stakes = stand_stakes(stage, [60000][..rng.below(2)])
  names = name_roots(stage, peaks, depth, top_of_clear_soil(stage, stakes), text => width_of(text))
  sizes = peaks.filter(peak => peak.verdict == :sturdy)
  named = names.filter(name => name.verdict == :sturdy)
  expect named.map(name => (name.label.text, name.knot.x))
    == sizes.map(size => (grams(size.name), stage.x_of(size.weight)))
  for i in 1..named.size { expect named[i - 1].label.at.x < named[i].label.at.x }
  for name in names {
    expect name.label.width == width_of(name.label.text)
    expect name.is_tied or 2.0 * (name.label.at.x - name.knot.x).abs() < name.label.width
  }

  tag = place_range_tag(stage, peaks, depth, "↕ 1200 g", 80.0)
  expect tag.at.y == stage.y_of(depth) and tag.width >= 56.0
  labels = names.map(name => name.label) + [tag]
  for i, label in labels {
    expect label.width / 2.0 <= label.at.x <= stage.width - label.width / 2.0
    expect labels[..i].all(other => is_clear_of(label, other.at, other.width, 20.0))
    expect named.all(name => is_clear_of(label, name.knot, 12.0, 12.0))
  }

  expect names.all(name => stage.soil_top() + 10.0 <= name.label.at.y <= stage.height - 30.0)
}

fn places(peaks: [Peak]) -> List<(F64, F64)> {
  stage = stage_of(300.0)
  name_roots(stage, peaks, 39, stage.soil_top(), _ => 50.0)
    .map(name => (name.label.at.x.round(), (name.label.at.y - name.knot.y).round()))
}

// A pixel is 4 g.
test "names that have room are right over their knots, and crowded ones lean apart" {
  expect places([peak_at(20000, :sturdy), peak_at(60000, :sturdy), peak_at(100000, :stray)])
    == [(50.0, -23.0), (150.0, -23.0), (250.0, -23.0)]
  expect places([peak_at(58000, :sturdy), peak_at(62000, :sturdy)])
    == [(123.0, -32.0), (177.0, -32.0)]
}

test "a stray's name gives way to a size's, and four sizes are named only where there's room" {
  expect places([peak_at(60000, :sturdy), peak_at(64000, :stray)]) == [(150.0, -23.0)]
  expect places([20000, 22000, 24000, 80000].map(weight => peak_at(weight, :sturdy)))
    == [(200.0, -23.0)]
}

fn tag_x(peaks: [Peak]) -> F64 {
  place_range_tag(stage_of(300.0), peaks, 9, "↕ 25 g", 60.0).at.x.round()
}

test "the range's tag leaves the left end only for a size's knot, and then spares a stray's too" {
  expect tag_x([peak_at(12000, :stray), peak_at(40000, :sturdy)]) == 34.0
  expect tag_x([peak_at(12000, :sturdy), peak_at(60000, :stray)]) == 225.0
}
