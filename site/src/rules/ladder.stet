// Chooses the levels of smoothing at which a harvest is looked at. An amount of smoothing is the
// standard deviation of the bell that each potato is blurred into, in hundredths of a gram.
import ./ruler { Ruler }
import ./survey { fewest_in_a_size }
import ./weight { Weight }

// These are round numbers that each come about an eighth after the last, and repeat tenfold.
const rungs = [10, 11, 12, 14, 16, 18, 20, 22, 25, 28, 32, 36, 40, 45, 50, 56, 63, 70, 80, 90]

// `suggested` is the position in `smoothings` at which the stated range ends, until it's moved.
pub data Ladder { smoothings: List<Int>, suggested: Int }

// One level is heavier than the last, by at most a sixth, so a range has no stretch that's untried.
pub spec fn is_next_level(lighter: Int, heavier: Int) -> Bool {
  lighter < heavier and 6 * heavier <= 7 * lighter
}

pub fn Ladder.for_harvest(weights: [Weight], ruler: Ruler) -> Ladder {
  claim 1 <= result.suggested < result.smoothings.size
  claim every i in 1..result.smoothings.size {
    is_next_level(result.smoothings[i - 1], result.smoothings[i])
  }

  // It runs from a hundredth of the spread or less, to a third of it or more.
  claim 0 < result.smoothings[0] <= ruler.spread / 100
  claim result.smoothings[result.smoothings.size - 1] >= ruler.spread / 3

  // However far off a giant is, the suggestion is no heavier than the rest of the harvest needs.
  // It can't be lighter than the second level, though, which is at most 5 g.
  spec suggestion = result.smoothings[result.suggested]
  claim 6 * suggestion <= 7 * cautious_smoothing(weights)
    or suggestion <= max(ruler.spread / 1000, 11)

  // Nor is it lighter than that, unless it's past a third of the spread.
  claim suggestion >= min(cautious_smoothing(weights), ruler.spread / 3)

  // Two bells merge at half the gap between them, so neighboring marks on the scales always do.
  claim every step in [100, 200, 500, 1000, 2000, 2500] {
    if weights.size > 0 and weights.all(weight => weight % step == 0) { 2 * suggestion >= step }
  }

  heaviest = max(ruler.spread / 3, step_of_scales(weights) / 2)
  cautious = min(cautious_smoothing(weights), heaviest)

  // The lighter a level is, the more heights its curve has, so there's a limit.
  lightest = (cautious / 4).clamp(ruler.spread / 1600, ruler.spread / 150)
  var smoothings = List<Int>(), rung = 0
  while (smoothings.last() else 0) < heaviest {
    invariant if rung > 0 and smoothings.is_empty() { smoothing_at(rung - 1) < lightest }
    invariant if smoothings.last() is some(last) {
      last == smoothing_at(rung - 1) and last >= lightest
    }

    invariant if smoothings.first() is some(first) {
      0 < first <= ruler.spread / 100 and (first == 10 or 6 * first <= 7 * lightest)
    }

    proof rungs_are_close(max(rung - 1, 0))
    smoothing = rungs[rung % rungs.size] * 10.pow(rung / rungs.size)
    prove smoothing == smoothing_at(rung)
    if smoothing >= lightest { smoothings.push(smoothing) }
    rung += 1
  }

  enough = smoothings.find_where(smoothing => smoothing >= cautious)
    else panic("the last level is heavy enough")

  // A range has to have two ends, so it never stops at the first level.
  Ladder { suggested: max(enough, 1), smoothings }
}

spec fn smoothing_at(rung: Int) -> Int {
  require rung >= 0

  rungs[rung % rungs.size] * 10.power(rung / rungs.size)
}

proof fn rungs_are_close(rung: Int) {
  require rung >= 0
  claim is_next_level(smoothing_at(rung), smoothing_at(rung + 1))
}

// This is Scott's rule of thumb, which errs toward too few peaks. It's raised to the step of the
// scales, since rounding makes a spike at every step.
fn cautious_smoothing(weights: [Weight]) -> Int {
  claim if weights.size > 0 { result >= step_of_scales(weights) }

  if weights.is_empty() { return 0 }
  (too_light, crop, too_heavy) = split_at_fences(weights.sorted())
  smoothing = standard_deviation(crop) * F64(crop.size).pow(-0.2)
  for_crop = max(smoothing.to_int_clamped(), step_of_scales(crop))
  max(for_crop, max(smoothing_for_outliers(too_light), smoothing_for_outliers(too_heavy)))
}

// One giant mustn't blur away the shape of all the rest. But outliers that are enough to pass for
// two sizes are a crop of their own, which too little smoothing would break up.
fn smoothing_for_outliers(outliers: [Weight]) -> Int {
  if outliers.size < 2 * fewest_in_a_size { 0 } else { cautious_smoothing(outliers) }
}

// Returns the weights that are below Tukey's outer fences, those between them, and those above.
fn split_at_fences(sorted: [Weight]) -> (List<Weight>, List<Weight>, List<Weight>) {
  low: Int = sorted[sorted.size / 4]
  high: Int = sorted[sorted.size * 3 / 4]
  if low == high { return ([], sorted, []) }
  (from, to) = (low - 3 * (high - low), high + 3 * (high - low))
  (
    sorted.filter(weight => weight < from),
    sorted.filter(weight => from <= weight <= to),
    sorted.filter(weight => weight > to),
  )
}

fn standard_deviation(weights: [Weight]) -> F64 {
  count = F64(weights.size)
  mean = weights.sum(weight => F64(weight)) / count
  (weights.sum(weight => (F64(weight) - mean).powi(2)) / count).sqrt()
}

// The coarsest of the steps that kitchen scales have which all the weights fit.
fn step_of_scales(weights: [Weight]) -> Int {
  steps = [2500, 2000, 1000, 500, 200, 100, 50, 10]
  steps.first_where(step => weights.all(weight => weight % step == 0)) else 1
}
