// A harvest at one level of smoothing, where each potato is a bell and the bells are added up.
import math { tau }
import ./humps { Hump, find_humps, is_hump }
import ./ruler { Ruler }
import ./weight { Weight }

// Heights are rounded to whole numbers, so that a float's last digit can't ripple a flat top.
const bell_height = 1e9

// This many standard deviations out, even a thousand bells round to nothing.
const bell_reach = 8

// `heights` are taken every `step`, beginning at the weight `from`.
pub data Curve { smoothing: Int, from: Int, step: Weight, heights: List<Int> }

pub fn smooth(weights: [Weight], ruler: Ruler, smoothing: Int) -> Curve {
  step = Weight(max(min(smoothing / 12, ruler.spread / 500), 1))
  reach = bell_reach * smoothing / step + 1
  var sums = List.filled((ruler.to - ruler.from).ceil_div(step) + 1, 0.0)
  for weight in weights {
    middle = (weight - ruler.from) / step
    for at in max(middle - reach, 0)..min(middle + reach + 1, sums.size) {
      distance = F64(ruler.from + at * step - weight) / F64(smoothing)
      sums[at] += (-0.5 * distance * distance).exp()
    }
  }

  heights = sums.map(sum => (sum * bell_height).round().to_int_clamped())
  Curve { smoothing, from: ruler.from, step, heights: without_ripples(heights) }
}

// A flat top that's halfway between two whole numbers rounds up in some places and down in others.
// So a dip that's only one deep is filled in, or it would part one peak into two.
fn without_ripples(take heights: List<Int>) -> List<Int> {
  var first = 0
  for at in 1..heights.size {
    floor = heights[first]
    if heights[at] == floor { continue }
    if first > 0 and min(heights[first - 1], heights[at]) == floor + 1 {
      heights[first..at].fill(floor + 1)
    }

    first = at
  }

  heights
}

pub spec fn Curve.has_peak_at(self, weight: Int) -> Bool {
  any hump: Hump {
    is_hump(@heights, hump) and weight == @from + hump.middle() * @step
  }
}

// The weights at which the curve peaks, lightest first.
pub fn Curve.peaks(self) -> List<Int> {
  claim every peak in result { @has_peak_at(peak) }
  claim every weight: Int {
    if @has_peak_at(weight) { result.has(weight) }
  }

  find_humps(@heights).map(hump => @from + hump.middle() * @step)
}

// The lightest weight of a peak's hill, and the first weight past it.
pub data Hill { from: Int, to: Int }

pub fn Hill.holds(self, weight: Int) -> Bool { @from <= weight < @to }

// A hill runs from one valley to the next. A valley's floor belongs to its heavier side.
pub fn Curve.hill_under(self, peak: Int) -> Hill {
  top = @position_of(peak)
  var left = top, right = top
  while left > 0 and @heights[left - 1] <= @heights[left] { left -= 1 }
  while right + 1 < @heights.size and @heights[right + 1] <= @heights[right] { right += 1 }
  while right > top and @heights[right - 1] == @heights[right] { right -= 1 }
  Hill { from: @from + left * @step, to: @from + right * @step }
}

// How many potatoes there are to a hundredth of a gram, around this weight.
pub fn Curve.density_at(self, weight: Int) -> F64 {
  F64(@heights[@position_of(weight)]) / (bell_height * F64(@smoothing) * tau.sqrt())
}

fn Curve.position_of(self, weight: Int) -> Int {
  ((weight - @from + @step / 2) / @step).clamp(0, @heights.size - 1)
}
