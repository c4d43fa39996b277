import random
import ./entry { read_weights }
import ./harvests { three_sizes, two_sizes, two_sizes_and_a_giant, two_tied_sizes }
import ./helpers { depth_of, lasting_found, peaks_found }
import ./measure { Measure }
import ./sacks { Sack }
import ./weight { Weight, gram }

// `range` is where the range ends, in hundredths of a gram or a percent, if it's been moved.
fn divided(typed: Str, measure: Measure, range: Int? = none) -> List<Int> {
  survey = Survey(read_weights(typed), measure)
  depth = if range is some(amount) { depth_of(survey, amount) } else { survey.suggested_depth }
  divide(survey, depth).weights
}

test "two sizes have one dividing weight, by either ruler" {
  expect divided(two_sizes, :grams) == [15000]
  expect divided(two_sizes, :proportion) is [14000 | 14100]
}

test "the dividing weights follow the ruler and the range" {
  expect divided(three_sizes, :grams) is [20100 | 20200]
  expect divided(three_sizes, :grams, range: 2000) is [6500 | 6600, 18300 | 18400 | 18500]
  expect divided(three_sizes, :proportion) is [5400 | 5500, 17400 | 17500]
}

test "a stray beyond the sizes adds no dividing weight" {
  expect divided(two_sizes_and_a_giant, :grams) is [12000 | 13000]
  expect divided(two_sizes_and_a_giant, :proportion) is [11000 | 12000]
  expect divided("2 {two_sizes_and_a_giant}", :proportion) is [11000 | 12000]
  expect divided("{"150 ".repeat(6)} 1800", :proportion).is_empty()
}

test "a stray between two sizes has a dividing weight on each side" {
  typed = "{"90 95 100 100 105 110 490 495 500 500 505 510 ".repeat(8)} 300"
  expect divided(typed, :grams, range: 4000) is [23800 | 23900, 36100 | 36200]
}

test "three dips are given, but not four, and not none" {
  four = "100 200 300 400 ".repeat(10)
  expect divided(four, :grams, range: 2000) == [15000, 25000, 35000]
  expect divided("{four}{"500 ".repeat(10)}", :grams, range: 2000).is_empty()
  expect divided(each("150 150 150 150 150 150", "150"), each(Measure.grams, :proportion))
    .is_empty()
}

test "the dips beside strays count toward the limit of three" {
  sizes = "100 500 ".repeat(10)
  expect divided("{sizes} 200 300", :grams, range: 1000).size == 3
  expect divided("{sizes} 200 300 400", :grams, range: 1000).is_empty()
}

test "light sizes are divided in tenths of a gram" {
  expect divided("1.8 1.9 2 2 2.1 2.2 5.8 5.9 6 6 6.1 6.2", :grams) == [400]
}

// Beside the giant, names and figures begin from a step of 10 g.
fn beside_a_giant(pair: Str) -> List<Int> { divided("{"{pair} ".repeat(10)} 800", :grams) }

test "a figure is made finer only if no rounder one will do" {
  expect beside_a_giant("116 124") == [12000]

  // Neither 110 g nor 120 g is in the dip.
  expect beside_a_giant("112 118") == [11500]

  // 120 g is in the dip, but nearer to a peak than to the bottom.
  expect divided("{"119 124.6 ".repeat(10)} 800", :grams, range: 200) == [12200]
}

fn names_beside_a_giant(pair: Str) -> List<Int> {
  peaks_found(read_weights("{"{pair} ".repeat(10)} 800")).map(peak => peak.name)
}

test "a figure is made finer to be between the sizes' names" {
  pair = each("106 116.4", "105.4 115.2")
  expect beside_a_giant(pair) == [11100] and names_beside_a_giant(pair) == [11000, 12000, 80000]
}

test "a name that's rounded past the dip's bottom is made finer, and no other is" {
  expect beside_a_giant("99.2 104.6") == [10200]
  expect names_beside_a_giant("99.2 104.6") == [9900, 10500, 80000]
}

test "a figure that the bags have moved isn't made finer for a name's sake" {
  // The heavier size is called 100 g at first, but 99 g would take three from the lighter.
  expect divided("{"92 94 94 96 99 103 104 106 ".repeat(3)} 800", :grams) == [10000]
}

test "a flat dip that's full of potatoes is divided where the counts are, and not in its middle" {
  even = List.filled_by(201, i => "{100 + i}").join(" ")
  survey = Survey(read_weights("{even} {"100 300 ".repeat(20)}"))
  depth = depth_of(survey, 500)

  // The heap at 100 g fades to a billionth of a bell 6.9 standard deviations out, at 134.4 g.
  expect survey.judge_peaks(depth, dividers: []).map(peak => peak.potatoes) == [55, 186]
  expect divide(survey, depth).weights == [13500]
}

test "a flat bottom is divided at the roundest weight on it" {
  expect divided("103 511 ".repeat(5), :grams, range: 500) == [30000]
}

test "there's no line if a dip has no whole hundredth of a gram in it" {
  expect divided("1 1.02 ".repeat(5), :proportion, range: 20) == [101]
  expect divided("1 1.01 ".repeat(5), :proportion, range: 20).is_empty()
  expect divided("1 1.01 1.1 ".repeat(5), :proportion, range: 20).is_empty()
}

test "a size that's placed below 0 g beside a giant is still divided from the next" {
  expect divided("0.01 5000 ".repeat(6), :grams) == [250000]
}

fn counted(typed: Str, measure: Measure) -> List<Int> {
  lasting_found(read_weights(typed), measure).map(peak => peak.potatoes)
}

test "a figure isn't the weight of a potato that counts toward the lighter size" {
  typed = "62 67 83 91 104 110 126 148 163 172 174 183 190 195"
  expect counted(typed, :grams) == [7, 7] and divided(typed, :grams) == [12700]
}

test "a figure may be the weight of a potato that counts toward the heavier size" {
  typed = "59 79 86 89 94 105 106 134 152 154 162 180 184 189"
  expect counted(typed, :grams) == [7, 7] and divided(typed, :grams) == [13400]
}

test "a figure isn't rounded past a potato" {
  typed = "57 65 77 88 93 108 123 151 153 153 166 168 169 194 900"
  expect counted(typed, :grams) == [5, 9, 1] and divided(typed, :grams) == [10500]
}

test "a giant doesn't move the figure out of a clear gap" {
  crop = List.filled_by(17, i => "{96 + i} {117 + i} ").join("").repeat(3)
  measure = each(Measure.grams, :proportion)
  expect counted("{crop} 800", measure) == [51, 51, 1]
  expect divided("{crop} 800", measure) is [11400 | 11500]
}

test "two sizes that are full of ties have one dividing weight beside a giant" {
  typed = "{two_tied_sizes} {each(1800, 5000)}"
  expect divided(typed, each(Measure.grams, :proportion)) is [11001..=19000]
}

// This works the vine out afresh from the weights.
fn plain_height(survey: Survey, depth: Int, weight: F64) -> F64 {
  smoothing = F64(survey.curves[depth].smoothing)
  survey.weights.sum(potato => {
    gap = match survey.ruler.measure {
      :grams => F64(potato) - weight
      :proportion => 1e7 * (F64(potato) / weight).ln()
    }

    (-0.5 * (gap / smoothing).powi(2)).exp()
  })
}

fn plain_step(weight: Int, notch: Int) -> Int {
  [1000, 100, 10].first_where(step => step <= notch and 10 * step <= weight) else 1
}

fn expect_divided_as_the_ticket_says(survey: Survey, depth: Int) {
  Division { peaks, weights: figures } = divide(survey, depth)
  lasting = peaks.filter(peak => peak.verdict != :fleeting)

  // A name changes only if it was on the wrong side of a figure, and nothing else changes at all.
  for i, before in survey.judge_peaks(depth, dividers: []) {
    expect Peak { ..peaks[i], name: before.name } == before
    is_astray =
      figures.any(it => min(before.name, before.weight) <= it <= max(before.name, before.weight))
    expect (peaks[i].name != before.name) == (is_astray and before.verdict != :fleeting)
  }

  first = lasting.find_where(peak => peak.verdict == :sturdy) else 0
  last = lasting.find_last_where(peak => peak.verdict == :sturdy) else 0
  rooms = List.filled_by(last - first, i => plain_room(survey, lasting, first + i))
  has_room = rooms.all(((least, most)) => least <= most)
  expect figures.size == (if last - first <= 3 and has_room { last - first } else { 0 })
  if not figures.is_empty() {
    bags = List.filled_by(figures.size + 1, bag => {
      survey.weights.count(potato => figures.count(figure => potato >= figure) == bag)
    })

    // An end bag also has the strays beyond it.
    var counts = List.filled(bags.size, 0)
    for i, peak in lasting { counts[i.clamp(first, last) - first] += peak.potatoes }
    expect bags == counts
  }

  for i, figure in figures {
    (from, to) = (lasting[first + i].weight, lasting[first + i + 1].weight)
    expect from < figure < to
    expect lasting[first + i].name < figure < lasting[first + i + 1].name

    // The vine is as low within a step of the figure as it is anywhere between the peaks, unless
    // the bags allow no such figure. The bottom is rounded to 0.01 g, and heights to billionths.
    (least, most) = rooms[i]
    low = top_toward(survey, depth, F64(max(from, 1)), F64(to))
    high = top_toward(survey, depth, F64(to), low)
    bottom = lowest_at(survey, depth, low, high)
    step = plain_step(bottom.round().to_int_clamped(), survey.ruler.notch)
    floor = plain_height(survey, depth, bottom) + 2e-9
    reach = F64(step) + 0.5
    near = lowest(survey, depth, max(F64(figure) - reach, low), min(F64(figure) + reach, high))
    allowed = lowest(survey, depth, max(F64(least - step), low), min(F64(most + step), high))
    expect near <= floor or (allowed > floor and min(figure - least, most - figure) <= step)

    // Where there's room, it's as round as a name, unless the bags rule out the round weights.
    // A bottom at 0.995 g may be rounded either way, so a figure of 0.99 g goes by its own step.
    is_round = figure % min(step, plain_step(figure, survey.ruler.notch)) == 0
    if min(figure - from, to - figure) >= 3 * step and not is_round {
      for round in [figure / step * step, figure.round_up(step)] {
        expect not (least <= round <= most)
          or lowest(survey, depth, F64(round - step), F64(round + step)) > floor
      }
    }
  }
}

// The least and most weights that are in the dip after a peak, and that fill the bags rightly.
fn plain_room(survey: Survey, lasting: [Peak], peak: Int) -> (Int, Int) {
  sorted = survey.weights.sorted()
  lighter = lasting[..=peak].sum(it => it.potatoes)
  (
    max(lasting[peak].weight, sorted[lighter - 1]) + 1,
    min(lasting[peak + 1].weight - 1, sorted[lighter]),
  )
}

// A peak is placed a little off its top, maybe on the outer slope, which isn't part of the dip.
fn top_toward(survey: Survey, depth: Int, peak: F64, other: F64) -> F64 {
  length = F64(survey.curves[depth].smoothing) / (if other > peak { 200.0 } else { -200.0 })
  var at = peak
  loop {
    next = if survey.ruler.measure == :grams { at + length } else { at * (length / 1e7).exp() }
    if plain_height(survey, depth, next) <= plain_height(survey, depth, at) { return at }
    at = next
  }
}

fn lowest(survey: Survey, depth: Int, from: F64, to: F64) -> F64 {
  plain_height(survey, depth, lowest_at(survey, depth, from, to))
}

// Where the vine is lowest between two weights, found by closing in on the lowest of twenty.
fn lowest_at(survey: Survey, depth: Int, from: F64, to: F64) -> F64 {
  var low = from, high = to
  for _ in 0..7 {
    gap = (high - low) / 20.0
    best = List.filled_by(21, i => low + gap * F64(i)).min_by(at => plain_height(survey, depth, at))
      else panic("there are 21")
    low = max(best - gap, from)
    high = min(best + gap, to)
  }

  if plain_height(survey, depth, low) <= plain_height(survey, depth, high) { low } else { high }
}

test "every sack is divided as a plain model says, at every range" {
  set_time_limit(120s)
  survey = Survey(each(Sack.all).harvest(7).weights, each(Measure.grams, :proportion))
  for depth in 1..survey.curves.size { expect_divided_as_the_ticket_says(survey, depth) }
}

test "so are peaks that are only a few hundredths of a gram apart" {
  survey = Survey(read_weights("{"0.01 2 ".repeat(7)} 0.04 0.12"), :proportion)
  for depth in 1..survey.curves.size { expect_divided_as_the_ticket_says(survey, depth) }
}

fn clumps(luck: Int) -> List<Weight> {
  var rng = random.new(luck), weights = List<Weight>()
  heaviest = (F64(gram) * (8.5 * rng.float()).exp()).to_int_clamped()
  width = max(heaviest / [1, 1, 4, 30][rng.below(4)], 2)
  for _ in 0..rng.between(2, 5) {
    (middle, scatter) = (heaviest - rng.below(width), 1 + rng.below(width / 10 + 1))
    for _ in 0..rng.between(1, 9) { weights.push(Weight(max(middle - rng.below(scatter), 1))) }
  }

  weights.push(Weight([1, heaviest, 80000, 500000][rng.below(4)]))
  weights
}

test "and so is a dip so shallow that its peak is placed lower than its bottom" {
  survey = Survey(clumps(21265), :proportion)
  for depth in 1..survey.curves.size { expect_divided_as_the_ticket_says(survey, depth) }
}

test "and so are clumps of any weight and gap" (luck: Int, measure: Measure) {
  set_time_limit(120s)
  survey = Survey(clumps(luck), measure)
  for depth in 1..survey.curves.size { expect_divided_as_the_ticket_says(survey, depth) }
}

test "and sizes that run into each other, on any scales" (luck: Int, measure: Measure) {
  set_time_limit(120s)
  var rng = random.new(luck), weights = List<Weight>()
  (step, gap) = ([1, 100, 100, 500][rng.below(4)], [600, 2000, 8000][rng.below(3)])
  lightest = rng.between(6000, 12000)
  for size in 0..rng.between(2, 3) {
    for _ in 0..rng.between(5, 12) {
      weights.push(
        Weight((lightest + size * gap + rng.below(gap / 2) + rng.below(gap / 2)) / step * step)
      )
    }
  }

  if rng.below(2) == 0 { weights.push(80000) }
  survey = Survey(weights, measure)
  for depth in 1..survey.curves.size { expect_divided_as_the_ticket_says(survey, depth) }
}
