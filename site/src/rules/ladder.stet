// Chooses the levels of smoothing at which a harvest is looked at. A smoothing is the
// standard deviation of the bell that each potato is blurred into, as a length on the ruler.
import ./measure { Measure }
import ./outliers { Split, split_at_fences }
import ./peaks { fewest_in_a_size }
import ./ruler { Ruler }
import ./scales { guess_step, smoothing_to_merge_marks, step_length }
import ./weight { Weight }

// These are round numbers that each come about an eighth after the last, and repeat tenfold.
const rungs = [10, 11, 12, 14, 16, 18, 20, 22, 25, 28, 32, 36, 40, 45, 50, 56, 63, 70, 80, 90]

const levels_by_grams: List<Int> =
  List.filled_by(90, i => rungs[i % rungs.size] * 10.pow(i / rungs.size))

// Past 50%, it takes more and more percent to be an eighth longer on the ruler.
const heavy_percents = [
  60, 70, 85, 100, 120, 140, 170, 200, 250, 300, 400, 500, 650, 850, 1200, 1700, 2500, 4000, 6500,
  10000,
]

// Each is a round percent, so the range that's stated is exactly the one that was tried.
const levels_by_proportion: List<Int> = (
  levels_by_grams.filter(amount => amount <= 5000) + heavy_percents.map(percent => 100 * percent)
).map(amount => Measure.proportion.length_of(amount))

// `suggested` is the position in `smoothings` at which the stated range ends, until it's moved.
pub data Ladder { smoothings: List<Int>, suggested: Int }

// One level is heavier than the last, by at most a sixth, so a range has no stretch that's untried.
pub spec fn is_next_level(lighter: Int, heavier: Int) -> Bool {
  lighter < heavier and 6 * heavier <= 7 * lighter
}

pub fn Ladder.for_harvest(weights: [Weight], ruler: Ruler) -> Ladder {
  claim 1 <= result.suggested < result.smoothings.size
  claim every i in 1..result.smoothings.size {
    is_next_level(result.smoothings[i - 1], result.smoothings[i])
  }

  // It runs from a hundredth of the spread or less, to a third of it or more.
  claim 0 < result.smoothings[0] <= ruler.spread / 100
  claim result.smoothings[result.smoothings.size - 1] >= ruler.spread / 3

  // The suggestion is no heavier than the rule of thumb needs. It can't be lighter than the second
  // level, though, which is at most 5 g, or about 1%.
  spec suggestion = result.smoothings[result.suggested]
  claim 6 * suggestion <= 7 * cautious_smoothing(weights, ruler.measure)
    or suggestion <= max(ruler.spread / 1000, if ruler.measure == :grams { 11 } else { 11000 })

  // Nor is it lighter than that, unless it's past a third of the spread.
  claim suggestion >= min(cautious_smoothing(weights, ruler.measure), ruler.spread / 3)

  // Two bells merge at half the gap between them, so neighboring marks on the scales always do.
  claim every step in [100, 200, 500, 1000, 2000, 2500] {
    if ruler.measure == :grams and weights.size > 0 and weights.all(weight => weight % step == 0) {
      2 * suggestion >= step
    }
  }

  // By proportion that gap is longest at the light end, where it takes five potatoes to matter.
  claim if ruler.measure == :proportion and weights.size > 0 {
    fifth: Int = weights.sorted()[min(4, weights.size - 1)]
    2 * suggestion
      >= ruler.measure.place_of(fifth + guess_step(weights)) - ruler.measure.place_of(fifth)
  }

  heaviest = max(ruler.spread / 3, smoothing_to_merge_marks(weights, ruler.measure))
  cautious = min(cautious_smoothing(weights, ruler.measure), heaviest)

  // The lighter a level is, the more heights its curve has, so there's a limit.
  lightest = (cautious / 4).clamp(ruler.spread / 1600, ruler.spread / 150)
  levels = levels_of(ruler.measure)
  smoothings = levels[first_to_reach(levels, lightest)..=first_to_reach(levels, heaviest)]

  // A range has to have two ends, so it never stops at the first level.
  Ladder { suggested: max(first_to_reach(smoothings, cautious), 1), smoothings }
}

fn first_to_reach(levels: [Int], least: Int) -> Int {
  levels.find_where(level => level >= least) else panic("the last level is heavy enough")
}

// Every level that any harvest could need, lightest first.
fn levels_of(measure: Measure) -> List<Int> {
  claim every i in 1..result.size { is_next_level(result[i - 1], result[i]) }

  if measure == :grams { levels_by_grams } else { levels_by_proportion }
}

// This is Scott's rule of thumb, which errs toward too few peaks. It's raised on account of the
// scales, since rounding makes a spike at every step.
fn cautious_smoothing(weights: [Weight], measure: Measure) -> Int {
  claim if weights.size > 0 and measure == :grams { result >= guess_step(weights) }
  claim if weights.size > 0 and measure == :proportion {
    result >= smoothing_to_merge_marks(weights, measure)
  }

  if weights.is_empty() { return 0 }
  Split { too_light, crop, too_heavy } = split_at_fences(weights.sorted(), measure)
  smoothing = standard_deviation(measure.places_of(crop)) * F64(crop.size).pow(-0.2)

  // A giant may not fit the crop's step, and light outliers move the fifth lightest potato.
  for_scales = max(smoothing_for_scales(crop, measure), smoothing_for_scales(weights, measure))
  for_outliers =
    max(smoothing_for_outliers(too_light, measure), smoothing_for_outliers(too_heavy, measure))
  max(max(smoothing.to_int_clamped(), for_scales), for_outliers)
}

// By grams it's a whole step. By proportion that would blur the heavy sizes, since the step is
// measured where it's longest.
fn smoothing_for_scales(weights: [Weight], measure: Measure) -> Int {
  match measure {
    :grams => step_length(weights, measure)
    :proportion => smoothing_to_merge_marks(weights, measure)
  }
}

// One giant mustn't blur away the shape of all the rest. But outliers that are enough to pass for
// two sizes are a crop of their own, which too little smoothing would break up.
fn smoothing_for_outliers(outliers: [Weight], measure: Measure) -> Int {
  if outliers.size < 2 * fewest_in_a_size { 0 } else { cautious_smoothing(outliers, measure) }
}

fn standard_deviation(places: [Int]) -> F64 {
  count = F64(places.size)
  mean = places.sum(place => F64(place)) / count
  (places.sum(place => (F64(place) - mean).powi(2)) / count).sqrt()
}
