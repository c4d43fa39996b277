// Picks out the far outliers, so that they can be left out of the suggested range.
import ./measure { Measure }
import ./peaks { fewest_in_a_size }
import ./scales { step_length }
import ./weight { Weight }

// Any more would be a size of their own.
const most_giants = fewest_in_a_size - 1

claim most_giants == 4

// The `crop` is between Tukey's outer fences, and the far outliers are on either side of it.
pub data Split { too_light: List<Weight>, crop: List<Weight>, too_heavy: List<Weight> }

pub fn split_at_fences(sorted: [Weight], measure: Measure) -> Split {
  // However many potatoes weigh the same, up to four giants are left out if they're past the top
  // quartile, and beyond the rest by over three times its length, or three steps if that's more.
  spec step = if measure == :grams { 2500 } else { step_length([sorted[sorted.size / 4]], measure) }
  claim every kept in max(sorted.size * 3 / 4 + 1, sorted.size - most_giants)..sorted.size {
    every from: Int, to: Int {
      if every i in 0..kept { from <= measure.place_of(sorted[i]) <= to } {
        every weight in result.crop { measure.place_of(weight) <= to + 3 * max(to - from, step) }
      }
    }
  }

  (lower, upper) = (sorted[sorted.size / 4], sorted[sorted.size * 3 / 4])
  (low, high) = (measure.place_of(lower), measure.place_of(upper))
  scatter = if low == high { scatter_around(lower, sorted, measure) } else { high - low }
  proof the_rest_are_near_the_quartile(sorted, measure)
  (from, to) = (low - 3 * scatter, high + 3 * scatter)
  Split {
    too_light: sorted.filter(weight => measure.place_of(weight) < from),
    crop: sorted.filter(weight => from <= measure.place_of(weight) <= to),
    too_heavy: sorted.filter(weight => measure.place_of(weight) > to),
  }
}

// This stands in for the length between the quartiles where they're tied. It's the median gap from
// the tie to the other potatoes, or a step of the scales, which is as much as a tie can hide.
fn scatter_around(tie: Weight, weights: [Weight], measure: Measure) -> Int {
  claim every kept in max(weights.size - most_giants, 1)..=weights.size {
    every reach: Int {
      if every i in 0..kept {
        (measure.place_of(weights[i]) - measure.place_of(tie)).abs() <= reach
      } {
        result <= max(reach, step_length([tie], measure))
      }
    }
  }

  gaps = weights.map(weight => (measure.place_of(weight) - measure.place_of(tie)).abs())
  median = (gaps.count(gap => gap == 0) + gaps.size) / 2

  // The farthest few may all be giants, so the gap is never one of theirs.
  at = min(median, max(gaps.size - 1 - most_giants, 0))
  prove every kept in at + 1..=gaps.size {
    every reach: Int {
      if every i in 0..kept { gaps[i] <= reach } { gaps.sorted()[at] <= reach }
    }
  } by {
    sorting_keeps_the_least(gaps, kept, reach, at)
  }

  max(gaps.sorted()[at], step_length([tie], measure))
}

// None of the rest is further from the lower quartile than the rest are long.
proof fn the_rest_are_near_the_quartile(sorted: [Weight], measure: Measure) {
  require sorted.size > 0

  spec low = measure.place_of(sorted[sorted.size / 4])
  claim every kept in sorted.size / 4 + 1..sorted.size {
    every from: Int, to: Int {
      if every i in 0..kept { from <= measure.place_of(sorted[i]) <= to } {
        every i in 0..kept { (measure.place_of(sorted[i]) - low).abs() <= to - from }
      }
    }
  }
}

// If the first few items are within a limit, so are that many once they're all sorted.
proof fn sorting_keeps_the_least(items: [Int], few: Int, limit: Int, at: Int) {
  require 0 <= at < few <= items.size and every i in 0..few { items[i] <= limit }
  claim items.sorted()[at] <= limit

  sorted = items.sorted()
  prove items.count(item => item <= limit) >= few
  prove sorted.count(item => item <= limit) >= few
}
