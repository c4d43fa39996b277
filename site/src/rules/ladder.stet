// Chooses the levels of smoothing at which a harvest is looked at. A smoothing is the
// standard deviation of the bell that each potato is blurred into, as a length on the ruler.
import ./measure { Measure }
import ./peaks { fewest_in_a_size }
import ./ruler { Ruler }
import ./weight { Weight }

// These are round numbers that each come about an eighth after the last, and repeat tenfold.
const rungs = [10, 11, 12, 14, 16, 18, 20, 22, 25, 28, 32, 36, 40, 45, 50, 56, 63, 70, 80, 90]

const levels_by_grams: List<Int> =
  List.filled_by(90, i => rungs[i % rungs.size] * 10.pow(i / rungs.size))

// Past 50%, it takes more and more percent to be an eighth longer on the ruler.
const heavy_percents = [
  60, 70, 85, 100, 120, 140, 170, 200, 250, 300, 400, 500, 650, 850, 1200, 1700, 2500, 4000, 6500,
  10000,
]

// Each is a round percent, so the range that's stated is exactly the one that was tried.
const levels_by_proportion: List<Int> = (
  levels_by_grams.filter(amount => amount <= 5000) + heavy_percents.map(percent => 100 * percent)
).map(amount => Measure.proportion.length_of(amount))

// `suggested` is the position in `smoothings` at which the stated range ends, until it's moved.
pub data Ladder { smoothings: List<Int>, suggested: Int }

// One level is heavier than the last, by at most a sixth, so a range has no stretch that's untried.
pub spec fn is_next_level(lighter: Int, heavier: Int) -> Bool {
  lighter < heavier and 6 * heavier <= 7 * lighter
}

pub fn Ladder.for_harvest(weights: [Weight], ruler: Ruler) -> Ladder {
  claim 1 <= result.suggested < result.smoothings.size
  claim every i in 1..result.smoothings.size {
    is_next_level(result.smoothings[i - 1], result.smoothings[i])
  }

  // It runs from a hundredth of the spread or less, to a third of it or more.
  claim 0 < result.smoothings[0] <= ruler.spread / 100
  claim result.smoothings[result.smoothings.size - 1] >= ruler.spread / 3

  // The suggestion is no heavier than the rule of thumb needs. It can't be lighter than the second
  // level, though, which is at most 5 g, or about 1%.
  spec suggestion = result.smoothings[result.suggested]
  claim 6 * suggestion <= 7 * cautious_smoothing(weights, ruler.measure)
    or suggestion <= max(ruler.spread / 1000, if ruler.measure == :grams { 11 } else { 11000 })

  // Nor is it lighter than that, unless it's past a third of the spread.
  claim suggestion >= min(cautious_smoothing(weights, ruler.measure), ruler.spread / 3)

  // Two bells merge at half the gap between them, so neighboring marks on the scales always do.
  claim every step in [100, 200, 500, 1000, 2000, 2500] {
    if ruler.measure == :grams and weights.size > 0 and weights.all(weight => weight % step == 0) {
      2 * suggestion >= step
    }
  }

  // By proportion that gap is longest at the light end, where it takes five potatoes to matter.
  claim if ruler.measure == :proportion and weights.size > 0 {
    fifth: Int = weights.sorted()[min(4, weights.size - 1)]
    2 * suggestion
      >= ruler.measure.place_of(fifth + step_of_scales(weights)) - ruler.measure.place_of(fifth)
  }

  heaviest = max(ruler.spread / 3, half_a_step(weights, ruler.measure))
  cautious = min(cautious_smoothing(weights, ruler.measure), heaviest)

  // The lighter a level is, the more heights its curve has, so there's a limit.
  lightest = (cautious / 4).clamp(ruler.spread / 1600, ruler.spread / 150)
  levels = levels_of(ruler.measure)
  smoothings = levels[first_to_reach(levels, lightest)..=first_to_reach(levels, heaviest)]

  // A range has to have two ends, so it never stops at the first level.
  Ladder { suggested: max(first_to_reach(smoothings, cautious), 1), smoothings }
}

fn first_to_reach(levels: [Int], least: Int) -> Int {
  levels.find_where(level => level >= least) else panic("the last level is heavy enough")
}

// Every level that any harvest could need, lightest first.
fn levels_of(measure: Measure) -> List<Int> {
  claim every i in 1..result.size { is_next_level(result[i - 1], result[i]) }

  if measure == :grams { levels_by_grams } else { levels_by_proportion }
}

// This is Scott's rule of thumb, which errs toward too few peaks. It's raised on account of the
// scales, since rounding makes a spike at every step.
fn cautious_smoothing(weights: [Weight], measure: Measure) -> Int {
  claim if weights.size > 0 and measure == :grams { result >= step_of_scales(weights) }
  claim if weights.size > 0 and measure == :proportion { result >= half_a_step(weights, measure) }

  if weights.is_empty() { return 0 }
  (too_light, crop, too_heavy) = split_at_fences(weights.sorted(), measure)
  smoothing = standard_deviation(measure.places_of(crop)) * F64(crop.size).pow(-0.2)

  // A giant may not fit the crop's step, and light outliers move the fifth lightest potato.
  for_scales = max(smoothing_for_scales(crop, measure), smoothing_for_scales(weights, measure))
  for_outliers =
    max(smoothing_for_outliers(too_light, measure), smoothing_for_outliers(too_heavy, measure))
  max(max(smoothing.to_int_clamped(), for_scales), for_outliers)
}

fn smoothing_for_scales(weights: [Weight], measure: Measure) -> Int {
  if measure == :grams { step_of_scales(weights) } else { half_a_step(weights, measure) }
}

// One giant mustn't blur away the shape of all the rest. But outliers that are enough to pass for
// two sizes are a crop of their own, which too little smoothing would break up.
fn smoothing_for_outliers(outliers: [Weight], measure: Measure) -> Int {
  if outliers.size < 2 * fewest_in_a_size { 0 } else { cautious_smoothing(outliers, measure) }
}

// Returns the weights that are below Tukey's outer fences, those between them, and those above.
fn split_at_fences(
  sorted: [Weight],
  measure: Measure,
) -> (List<Weight>, List<Weight>, List<Weight>) {
  // However many potatoes weigh the same, up to four giants are left out if they're past the top
  // quartile, and beyond the rest by over three times its length, or three steps if that's more.
  spec step = if measure == :grams { 2500 } else { step_up_from(sorted[sorted.size / 4], measure) }
  claim every kept in max(sorted.size * 3 / 4 + 1, sorted.size - 4)..sorted.size {
    every from: Int, to: Int {
      if every i in 0..kept { from <= measure.place_of(sorted[i]) <= to } {
        every weight in result.1 { measure.place_of(weight) <= to + 3 * max(to - from, step) }
      }
    }
  }

  low = measure.place_of(sorted[sorted.size / 4])
  high = measure.place_of(sorted[sorted.size * 3 / 4])
  scatter = if low == high {
    scatter_around(sorted[sorted.size / 4], sorted, measure)
  } else {
    high - low
  }

  prove every kept in max(sorted.size * 3 / 4 + 1, sorted.size - 4)..sorted.size {
    every from: Int, to: Int {
      if every i in 0..kept { from <= measure.place_of(sorted[i]) <= to } {
        high <= to and scatter <= max(to - from, step)
      }
    }
  } by {
    prove from <= low <= to and from <= high <= to
    prove step_up_from(sorted[sorted.size / 4], measure) <= step
    prove every i in 0..kept { (measure.place_of(sorted[i]) - low).abs() <= to - from }
  }

  (from, to) = (low - 3 * scatter, high + 3 * scatter)
  (
    sorted.filter(weight => measure.place_of(weight) < from),
    sorted.filter(weight => from <= measure.place_of(weight) <= to),
    sorted.filter(weight => measure.place_of(weight) > to),
  )
}

// This stands in for the length between the quartiles where they're tied. It's the median gap from
// the tie to the other potatoes, or a step of the scales, which is as much as a tie can hide.
fn scatter_around(tie: Weight, weights: [Weight], measure: Measure) -> Int {
  claim every kept in max(weights.size - 4, 1)..=weights.size {
    every reach: Int {
      if every i in 0..kept {
        (measure.place_of(weights[i]) - measure.place_of(tie)).abs() <= reach
      } {
        result <= max(reach, step_up_from(tie, measure))
      }
    }
  }

  gaps = weights.map(weight => (measure.place_of(weight) - measure.place_of(tie)).abs())
  median = (gaps.count(gap => gap == 0) + gaps.size) / 2

  // The farthest four may all be giants, so the gap is never one of theirs.
  at = min(median, max(gaps.size - fewest_in_a_size, 0))
  prove every kept in at + 1..=gaps.size {
    every reach: Int {
      if every i in 0..kept { gaps[i] <= reach } { gaps.sorted()[at] <= reach }
    }
  } by {
    sorting_keeps_the_least(gaps, kept, reach, at)
  }

  max(gaps.sorted()[at], step_up_from(tie, measure))
}

// If the first few items are within a limit, so are that many once they're all sorted.
proof fn sorting_keeps_the_least(items: [Int], few: Int, limit: Int, at: Int) {
  require 0 <= at < few <= items.size and every i in 0..few { items[i] <= limit }
  claim items.sorted()[at] <= limit

  sorted = items.sorted()
  prove items.count(item => item <= limit) >= few
  prove sorted.count(item => item <= limit) >= few
}

// The length of the coarsest step of the scales on which a potato could have this weight.
fn step_up_from(weight: Weight, measure: Measure) -> Int {
  measure.place_of(weight + step_of_scales([weight])) - measure.place_of(weight)
}

fn standard_deviation(places: [Int]) -> F64 {
  count = F64(places.size)
  mean = places.sum(place => F64(place)) / count
  (places.sum(place => (F64(place) - mean).powi(2)) / count).sqrt()
}

// Half the length of one step of the scales, up from the fifth lightest potato.
fn half_a_step(weights: [Weight], measure: Measure) -> Int {
  if weights.is_empty() { return 0 }
  fifth: Int = weights.sorted()[min(fewest_in_a_size, weights.size) - 1]
  (measure.place_of(fifth + step_of_scales(weights)) - measure.place_of(fifth)).ceil_div(2)
}

// The coarsest of the steps that kitchen scales have which all the weights fit.
fn step_of_scales(weights: [Weight]) -> Int {
  steps = [2500, 2000, 1000, 500, 200, 100, 50, 10]
  steps.first_where(step => weights.all(weight => weight % step == 0)) else 1
}
