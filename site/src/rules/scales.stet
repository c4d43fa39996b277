// Guesses how coarse the gardener's scales are. They round each potato to one of their *marks*,
// which are a *step* apart, so too little smoothing would take each mark for a size.
import ./measure { Measure }
import ./peaks { fewest_in_a_size }
import ./weight { Weight }

// The step as a weight. It's the coarsest that kitchen scales have which all the weights fit.
pub fn guess_step(weights: [Weight]) -> Int {
  steps = [2500, 2000, 1000, 500, 200, 100, 50, 10]
  steps.first_where(step => weights.all(weight => weight % step == 0)) else 1
}

// The step as a length on the ruler. By proportion it's longest at the light end, so it's taken up
// from the lightest potato that could complete a size, or from the heaviest among fewer.
pub fn step_length(weights: [Weight], measure: Measure) -> Int {
  if weights.is_empty() { return 0 }
  step = guess_step(weights)
  if measure == :grams { return step }
  from: Int = weights.sorted()[min(fewest_in_a_size, weights.size) - 1]
  measure.place_of(from + step) - measure.place_of(from)
}

// Two bells merge at half the gap between them.
pub fn smoothing_to_merge_marks(weights: [Weight], measure: Measure) -> Int {
  step_length(weights, measure).ceil_div(2)
}
