// The stretch of weights that the page looks at, and the round numbers that suit it.
import ./weight { Weight, gram }

// Potatoes that all weigh the same still need some room around them.
const narrowest_spread = 10 * gram

// `spread` is from the lightest potato to the heaviest. A `notch` is the finest step of a control.
pub data Ruler { from: Int, to: Int, spread: Int, notch: Int }
  where spread >= narrowest_spread and notch >= 1

pub fn Ruler.around(weights: [Weight]) -> Ruler {
  claim every weight in weights { result.from < weight < result.to }
  claim if weights.min() is some(least) and weights.max() is some(most) {
    result.spread == max(most - least, 10 * gram)
  }

  claim 60 * result.notch <= result.spread

  lightest: Int = weights.min() else gram
  heaviest: Int = weights.max() else gram
  spread = max(heaviest - lightest, narrowest_spread)
  margin = spread / 10 + (spread - (heaviest - lightest)) / 2
  Ruler {
    from: lightest - margin,
    to: heaviest + margin,
    spread,
    notch: power_of_ten_up_to(spread / 60),
  }
}

// The nearest notch to a weight.
pub fn Ruler.round(self, weight: Int) -> Int {
  claim result >= 0 and result % @notch == 0
  claim if weight >= 0 { 2 * (result - weight).abs() <= @notch }

  round_to(weight, @notch)
}

pub fn round_to(weight: Int, step: Int) -> Int { max(weight + step / 2, 0) / step * step }

// Round weights to write along the ruler, at most `most_gaps` steps from end to end.
pub fn Ruler.marks(self, most_gaps: Int) -> List<Int> {
  step = round_number_from((@to - @from).ceil_div(most_gaps))
  first = max(@from, 0).ceil_div(step)
  List.filled_by(@to / step - first + 1, i => (first + i) * step)
}

// The first of 1, 2, 5, 10, 20, 50 and so on that's no less than `least`.
pub fn round_number_from(least: Int) -> Int {
  power = power_of_ten_up_to(least)
  [power, 2 * power, 5 * power].first_where(number => number >= least) else (10 * power)
}

fn power_of_ten_up_to(limit: Int) -> Int {
  var power = 1
  while power <= limit / 10 { power *= 10 }
  power
}
