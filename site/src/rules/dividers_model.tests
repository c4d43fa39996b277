// Compares the dividing weights with a plain model, which finds the dips and fills the bags afresh.
import random
import ./dividers { Division, divide }
import ./entry { read_weights }
import ./measure { Measure }
import ./peaks { Peak }
import ./sacks { Sack }
import ./survey { Survey }
import ./weight { Weight, gram }

// `least` and `most` are the ends of the weights in it that fill the bags rightly.
data PlainDip { lighter: Peak, heavier: Peak, least: Int, most: Int }

// The vine is lowest between the tops at `low` and `high`. `floor` is as low as it can be told to
// go, since heights are rounded to billionths, and `step` is a name's step there.
data PlainBottom { low: F64, high: F64, floor: F64, step: Int }

fn expect_rightly_divided(survey: Survey) {
  for depth in 1..survey.curves.size {
    Division { peaks, weights: figures } = divide(survey, depth)
    lasting = peaks.filter(peak => peak.verdict != :fleeting)
    dips = plain_dips(survey, lasting)
    expect_only_clashing_names_to_change(survey.judge_peaks(depth, dividers: []), peaks, figures)
    expect_a_figure_for_each_dip_or_none(dips, figures)
    if not figures.is_empty() {
      expect_bags_to_match_counts(survey.weights, lasting, figures)
    }

    for i, figure in figures {
      bottom = plain_bottom(survey, depth, dips[i])
      expect_between_peaks_and_names(dips[i], figure)
      expect_near_the_bottom(survey, depth, dips[i], bottom, figure)
      expect_as_round_as_a_name(survey, depth, dips[i], bottom, figure)
    }
  }
}

// A name changes only if it was on the wrong side of a figure, and nothing else changes at all.
fn expect_only_clashing_names_to_change(undivided: [Peak], peaks: [Peak], figures: [Int]) {
  for i, before in undivided {
    expect Peak { ..peaks[i], name: before.name } == before
    is_astray =
      figures.any(it => min(before.name, before.weight) <= it <= max(before.name, before.weight))
    expect (peaks[i].name != before.name) == (is_astray and before.verdict != :fleeting)
  }
}

fn expect_a_figure_for_each_dip_or_none(dips: [PlainDip], figures: [Int]) {
  has_room = dips.all(dip => dip.least <= dip.most)
  expect figures.size == (if dips.size <= 3 and has_room { dips.size } else { 0 })
}

fn expect_bags_to_match_counts(weights: [Weight], lasting: [Peak], figures: [Int]) {
  bags = List.filled_by(figures.size + 1, bag => {
    weights.count(potato => figures.count(figure => potato >= figure) == bag)
  })

  // An end bag also has the strays beyond it.
  (first, last) = end_sizes(lasting)
  var counts = List.filled(bags.size, 0)
  for i, peak in lasting { counts[i.clamp(first, last) - first] += peak.potatoes }
  expect bags == counts
}

fn expect_between_peaks_and_names(dip: PlainDip, figure: Int) {
  expect dip.lighter.weight < figure < dip.heavier.weight
  expect dip.lighter.name < figure < dip.heavier.name
}

// The vine is as low within a step of the figure as it is anywhere between the peaks, unless the
// bags allow no such figure. The bottom is rounded to 0.01 g.
fn expect_near_the_bottom(
  survey: Survey,
  depth: Int,
  dip: PlainDip,
  bottom: PlainBottom,
  figure: Int,
) {
  PlainBottom { low, high, floor, step } = bottom
  (least, most, reach) = (dip.least, dip.most, F64(step) + 0.5)
  near = lowest(survey, depth, max(F64(figure) - reach, low), min(F64(figure) + reach, high))
  allowed = lowest(survey, depth, max(F64(least - step), low), min(F64(most + step), high))
  expect near <= floor or (allowed > floor and min(figure - least, most - figure) <= step)
}

// Where there's room, it's as round as a name, unless the bags rule out the round weights.
fn expect_as_round_as_a_name(
  survey: Survey,
  depth: Int,
  dip: PlainDip,
  bottom: PlainBottom,
  figure: Int,
) {
  step = bottom.step

  // A bottom at 0.995 g may be rounded either way, so a figure of 0.99 g goes by its own step.
  is_round = figure % min(step, plain_step(figure, survey.ruler.notch)) == 0
  if min(figure - dip.lighter.weight, dip.heavier.weight - figure) >= 3 * step and not is_round {
    for round in [figure / step * step, figure.round_up(step)] {
      expect not (dip.least <= round <= dip.most)
        or lowest(survey, depth, F64(round - step), F64(round + step)) > bottom.floor
    }
  }
}

// The positions of the lightest size and the heaviest.
fn end_sizes(lasting: [Peak]) -> (Int, Int) {
  (
    lasting.find_where(peak => peak.verdict == :sturdy) else 0,
    lasting.find_last_where(peak => peak.verdict == :sturdy) else 0,
  )
}

fn plain_dips(survey: Survey, lasting: [Peak]) -> List<PlainDip> {
  (first, last) = end_sizes(lasting)
  sorted = survey.weights.sorted()
  List.filled_by(last - first, i => {
    (lighter, heavier) = (lasting[first + i], lasting[first + i + 1])
    light_count = lasting[..=first + i].sum(it => it.potatoes)
    PlainDip {
      lighter,
      heavier,
      least: max(lighter.weight, sorted[light_count - 1]) + 1,
      most: min(heavier.weight - 1, sorted[light_count]),
    }
  })
}

fn plain_bottom(survey: Survey, depth: Int, dip: PlainDip) -> PlainBottom {
  low = top_toward(survey, depth, F64(max(dip.lighter.weight, 1)), F64(dip.heavier.weight))
  high = top_toward(survey, depth, F64(dip.heavier.weight), low)
  at = lowest_at(survey, depth, low, high)
  step = plain_step(at.round().to_int_clamped(), survey.ruler.notch)
  PlainBottom { low, high, floor: plain_height(survey, depth, at) + 2e-9, step }
}

fn plain_step(weight: Int, notch: Int) -> Int {
  [1000, 100, 10].first_where(step => step <= notch and 10 * step <= weight) else 1
}

// This works the vine out afresh from the weights.
fn plain_height(survey: Survey, depth: Int, weight: F64) -> F64 {
  smoothing = F64(survey.curves[depth].smoothing)
  survey.weights.sum(potato => {
    gap = match survey.ruler.measure {
      :grams => F64(potato) - weight
      :proportion => 1e7 * (F64(potato) / weight).ln()
    }

    (-0.5 * (gap / smoothing).powi(2)).exp()
  })
}

// A peak is placed a little off its top, maybe on the outer slope, which isn't part of the dip.
fn top_toward(survey: Survey, depth: Int, peak: F64, other: F64) -> F64 {
  length = F64(survey.curves[depth].smoothing) / (if other > peak { 200.0 } else { -200.0 })
  var at = peak
  loop {
    next = if survey.ruler.measure == :grams { at + length } else { at * (length / 1e7).exp() }
    if plain_height(survey, depth, next) <= plain_height(survey, depth, at) { return at }
    at = next
  }
}

fn lowest(survey: Survey, depth: Int, from: F64, to: F64) -> F64 {
  plain_height(survey, depth, lowest_at(survey, depth, from, to))
}

// Where the vine is lowest between two weights, found by closing in on the lowest of twenty.
fn lowest_at(survey: Survey, depth: Int, from: F64, to: F64) -> F64 {
  var low = from, high = to
  for _ in 0..7 {
    gap = (high - low) / 20.0
    best = List.filled_by(21, i => low + gap * F64(i)).min_by(at => plain_height(survey, depth, at))
      else panic("there are 21")
    low = max(best - gap, from)
    high = min(best + gap, to)
  }

  if plain_height(survey, depth, low) <= plain_height(survey, depth, high) { low } else { high }
}

test "every sack is divided as a plain model says, at every range" {
  set_time_limit(120s)
  expect_rightly_divided(
    Survey(each(Sack.all).harvest(7).weights, each(Measure.grams, :proportion))
  )
}

test "peaks that are a few hundredths of a gram apart are divided as a plain model says" {
  expect_rightly_divided(Survey(read_weights("{"0.01 2 ".repeat(7)} 0.04 0.12"), :proportion))
}

fn clumps(luck: Int) -> List<Weight> {
  var rng = random.new(luck), weights = List<Weight>()
  heaviest = (F64(gram) * (8.5 * rng.float()).exp()).to_int_clamped()
  width = max(heaviest / [1, 1, 4, 30][rng.below(4)], 2)
  for _ in 0..rng.between(2, 5) {
    (middle, scatter) = (heaviest - rng.below(width), 1 + rng.below(width / 10 + 1))
    for _ in 0..rng.between(1, 9) { weights.push(Weight(max(middle - rng.below(scatter), 1))) }
  }

  weights.push(Weight([1, heaviest, 80000, 500000][rng.below(4)]))
  weights
}

test "a dip whose peak is placed lower than its bottom is divided as a plain model says" {
  expect_rightly_divided(Survey(clumps(21265), :proportion))
}

test "clumps of any weight and gap are divided as a plain model says" (
  luck: Int,
  measure: Measure,
) {
  set_time_limit(120s)
  expect_rightly_divided(Survey(clumps(luck), measure))
}

test "sizes that run into each other, on any scales, are divided as a plain model says" (
  luck: Int,
  measure: Measure,
) {
  set_time_limit(120s)
  var rng = random.new(luck), weights = List<Weight>()
  (step, gap) = ([1, 100, 100, 500][rng.below(4)], [600, 2000, 8000][rng.below(3)])
  lightest = rng.between(6000, 12000)
  for size in 0..rng.between(2, 3) {
    for _ in 0..rng.between(5, 12) {
      weights.push(
        Weight((lightest + size * gap + rng.below(gap / 2) + rng.below(gap / 2)) / step * step)
      )
    }
  }

  if rng.below(2) == 0 { weights.push(80000) }
  expect_rightly_divided(Survey(weights, measure))
}
