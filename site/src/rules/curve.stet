// A harvest at one level of smoothing, where each potato is a bell and the bells are added up.
// It knows the potatoes only by their places on a ruler, so it's the same by either measure.
import math { tau }
import ./humps { Hump, find_humps, is_hump }
import ./ruler { Ruler }

// Heights are rounded to whole numbers, so that a float's last digit can't ripple a flat top.
const bell_height = 1e9

// This many standard deviations out, even a thousand bells round to nothing.
const bell_reach = 8

type Step = Int where it >= 1

// `heights` are taken every `step`, beginning at the place `from`.
pub data Curve { smoothing: Int, from: Int, step: Step, heights: List<Int> }

// A proof's numbers have no limit, but one has to fit an Int to become a float.
spec fn fits(number: Int) -> Bool { Int.min_value() <= number <= Int.max_value() }

// Each potato's bell, added up at one position. A bell is left out only if it's more than eight
// standard deviations away.
spec fn bells_at(places: [Int], smoothing: Int, from: Int, step: Step, at: Int) -> F64 {
  place = places.last() else return 0.0
  others = bells_at(places[..places.size - 1], smoothing, from, step, at)
  gap = from + at * step - place
  is_in_reach = ((place - from) / step - at).abs() <= 8 * smoothing / step + 1
  if not (is_in_reach and fits(gap) and fits(smoothing)) { return others }
  deviations = F64(gap) / F64(smoothing)
  others + (-0.5 * deviations * deviations).exp()
}

// Each height is the sum of this harvest's bells, to the nearest billionth of a bell or one more.
pub spec fn Curve.is_smoothing_of(self, places: [Int]) -> Bool {
  opaque

  every at, height in @heights {
    exact = bells_at(places, @smoothing, @from, @step, at) * 1e9
    0 <= height - exact.round().to_int_clamped() <= 1
  }
}

pub spec fn Curve.covers(self, place: Int) -> Bool {
  @from <= place < @from + @heights.size * @step
}

pub fn smooth(places: [Int], ruler: Ruler, smoothing: Int) -> Curve {
  claim result.smoothing == smoothing and result.is_smoothing_of(places)
  claim every place in ruler.from..ruler.to { result.covers(place) }

  // There are at least twelve heights to a standard deviation, or else one for every place.
  claim result.step == 1 or 12 * result.step <= smoothing

  step = Step(max(min(smoothing / 12, ruler.spread / 500), 1))
  heights = add_up_bells(places, ruler, smoothing, step)
    .map(sum => (sum * bell_height).round().to_int_clamped())
  Curve { smoothing, from: ruler.from, step, heights: without_ripples(heights) }
}

fn add_up_bells(places: [Int], ruler: Ruler, smoothing: Int, step: Step) -> List<F64> {
  claim (result.size - 1) * step >= ruler.to - ruler.from
  claim every at, sum in result {
    identical(sum, bells_at(places, smoothing, ruler.from, step, at))
  }

  reach = bell_reach * smoothing / step + 1
  var sums = List.filled((ruler.to - ruler.from).ceil_div(step) + 1, 0.0)
  for potato, place in places {
    invariant every at, sum in sums {
      identical(sum, bells_at(places[..potato], smoothing, ruler.from, step, at))
    }

    middle = (place - ruler.from) / step
    for at in max(middle - reach, 0)..min(middle + reach + 1, sums.size) {
      // The sums before `at` have this potato's bell, and the rest don't yet.
      invariant every i, sum in sums {
        added = if i < at { potato + 1 } else { potato }
        identical(sum, bells_at(places[..added], smoothing, ruler.from, step, i))
      }

      distance = F64(ruler.from + at * step - place) / F64(smoothing)
      sums[at] += (-0.5 * distance * distance).exp()
    }
  }

  sums
}

// A flat top that's halfway between two whole numbers rounds up in some places and down in others.
// So a dip that's only one deep is filled in, or it would part one peak into two.
fn without_ripples(take heights: List<Int>) -> List<Int> {
  claim result.size == heights.size
  claim every at, height in result { 0 <= height - heights[at] <= 1 }

  var first = 0
  for at in 1..heights.size {
    floor = heights[first]
    if heights[at] == floor { continue }
    if first > 0 and min(heights[first - 1], heights[at]) == floor + 1 {
      heights[first..at].fill(floor + 1)
    }

    first = at
  }

  heights
}

pub spec fn Curve.has_peak_at(self, place: Int) -> Bool {
  any hump: Hump {
    is_hump(@heights, hump) and place == @from + hump.middle() * @step
  }
}

// The row falls to `floor`, and doesn't fall again until it has risen.
spec fn is_valley(heights: [Int], floor: Int) -> Bool {
  0 < floor < heights.size
    and heights[floor - 1] > heights[floor]
    and any top in floor + 1..heights.size {
      heights[top - 1] < heights[top] and every at in floor..top { heights[at] <= heights[at + 1] }
    }
}

spec fn Curve.has_valley_at(self, place: Int) -> Bool {
  any floor in 0..@heights.size {
    is_valley(@heights, floor) and place == @from + floor * @step
  }
}

// A peak's place, with the first place of its hill and the first place past it.
pub data Hill { from: Int, peak: Int, to: Int } where from <= peak < to

pub fn Hill.holds(self, place: Int) -> Bool { @from <= place < @to }

// There's a hill for each peak and no other, lightest first, and they meet at the valleys.
pub spec fn Curve.divides_into(self, hills: [Hill]) -> Bool {
  (every hill in hills { @has_peak_at(hill.peak) })
    and (every place: Int {
      if @has_peak_at(place) { hills.any(hill => hill.peak == place) }
    })
    and (every i in 1..hills.size {
      hills[i - 1].to == hills[i].from and @has_valley_at(hills[i].from)
    })
}

pub spec fn are_apart(hills: [Hill]) -> Bool {
  every later in 0..hills.size {
    every earlier in 0..later { hills[earlier].to <= hills[later].from }
  }
}

// A valley's floor belongs to its heavier side.
pub fn Curve.hills(self) -> List<Hill> {
  claim @divides_into(result)

  // No two overlap, and between them they hold every place that the curve covers.
  claim are_apart(result)
  claim every place: Int {
    if @covers(place) and result.size > 0 { result.any(hill => hill.from <= place < hill.to) }
  }

  humps = find_humps(@heights)
  var hills = List<Hill>(), from = 0
  for i, hump in humps {
    invariant hills.size == i
    invariant every k in 0..i { hills[k].peak == @from + humps[k].middle() * @step }
    invariant every place in @from..@from + from * @step {
      hills.any(hill => hill.from <= place < hill.to)
    }

    invariant if i > 0 and i == humps.size { from == @heights.size }

    to = if i + 1 < humps.size {
      valley_between(@heights, hump, humps[i + 1])
    } else {
      @heights.size
    }

    hills.push(Hill { from: @place_at(from), peak: @place_at(hump.middle()), to: @place_at(to) })
    from = to
  }

  hills
}

fn valley_between(heights: [Int], lighter: Hump, heavier: Hump) -> Int {
  proved require is_hump(heights, lighter) and is_hump(heights, heavier)
  proved require lighter.last + 1 < heavier.first
  claim lighter.last < result < heavier.first and is_valley(heights, result)

  var floor = heavier.first - 1
  while heights[floor - 1] <= heights[floor] { floor -= 1 }
  floor
}

// The bottom of a dip runs from one place to another, which are the same unless it's flat.
pub data Bottom { from: Int, to: Int }

// The bottom of the dip on the lighter side of any hill but the first. `places` has the curve's
// potatoes.
pub fn Curve.bottom_before(self, hill: Hill, places: [Int]) -> Bottom {
  // It's on the level run that begins at the hill's valley, or else within a step of that.
  spec floor = (hill.from - @from) / @step
  claim result.from <= result.to
  claim if result.from < result.to {
    result.from == @from + floor * @step
      and every at in floor..=(result.to - @from) / @step { @heights[at] == @heights[floor] }
  } else {
    @from + (floor - 1) * @step <= result.from <= @from + (floor + 2) * @step
  }

  first = (hill.from - @from) / @step
  var last = first
  while @heights[last + 1] == @heights[first] { last += 1 }

  // Two equal heights may only be on either side of a sharp bottom.
  if last - first >= 2 {
    return Bottom { from: @place_at(first), to: @place_at(last) }
  }

  // Heights can be several grams apart, so the bells themselves say where the curve turns.
  var falling = @place_at(first - 1), rising = @place_at(last + 1)
  while rising - falling > 1 {
    middle = falling + (rising - falling) / 2
    if slope_at(places, @smoothing, middle) < 0.0 { falling = middle } else { rising = middle }
  }

  is_nearer = slope_at(places, @smoothing, falling) + slope_at(places, @smoothing, rising) > 0.0
  turn = if is_nearer { falling } else { rising }
  Bottom { from: turn, to: turn }
}

fn slope_at(places: [Int], smoothing: Int, at: Int) -> F64 {
  places.sum(place => {
    distance = F64(place - at) / F64(smoothing)
    distance * (-0.5 * distance * distance).exp()
  })
}

fn Curve.place_at(self, position: Int) -> Int { @from + position * @step }

// How many potatoes there are to a length of 1, around this place.
pub fn Curve.density_at(self, place: Int) -> F64 {
  F64(@heights[@position_of(place)]) / (bell_height * F64(@smoothing) * tau.sqrt())
}

fn Curve.position_of(self, place: Int) -> Int {
  ((place - @from + @step / 2) / @step).clamp(0, @heights.size - 1)
}
