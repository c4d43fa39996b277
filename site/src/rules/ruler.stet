// The stretch of weights that the page looks at, and the round weights that are marked along it.
import ./measure { Measure }
import ./rounding { power_of_ten_up_to, round_number_from }
import ./weight { Weight, gram }

// `from` and `to` are places, and `spread` is the length from the lightest potato to the heaviest.
// By either measure, `notch` is a weight: the finest step of a control that goes by grams.
pub data Ruler { measure: Measure = :grams, from: Int, to: Int, spread: Int, notch: Int }
  where spread >= narrowest_spread(measure) and notch >= 1

// Potatoes that all weigh the same still need some room around them. By proportion it's 20%, which
// leaves enough whole percents for six widths of bin.
const narrowest_proportion: Int = Measure.proportion.length_of(2000)

fn narrowest_spread(measure: Measure) -> Int {
  if measure == :grams { 10 * gram } else { narrowest_proportion }
}

pub fn Ruler.around(weights: [Weight], measure: Measure = :grams) -> Ruler {
  claim result.measure == measure
  claim every place in measure.places_of(weights) { result.from < place < result.to }
  spec places = measure.places_of(weights)
  claim if places.min() is some(least) and places.max() is some(most) {
    result.spread
      == max(most - least, if measure == :grams { 10 * gram } else { narrowest_proportion })
  }

  claim if weights.min() is some(least) and weights.max() is some(most) {
    60 * result.notch <= max(most - least, 10 * gram)
  }

  claim if measure == :grams { 60 * result.notch <= result.spread }

  (lightest, heaviest) = ends_of(weights, measure)
  spread = max(heaviest - lightest, narrowest_spread(measure))
  margin = spread / 10 + (spread - (heaviest - lightest)) / 2
  (least, most) = ends_of(weights, :grams)
  Ruler {
    measure,
    from: lightest - margin,
    to: heaviest + margin,
    spread,
    notch: power_of_ten_up_to(max(most - least, narrowest_spread(:grams)) / 60),
  }
}

// The places of the lightest potato and the heaviest.
fn ends_of(weights: [Weight], measure: Measure) -> (Int, Int) {
  places = measure.places_of(weights)
  (places.min() else measure.place_of(gram), places.max() else measure.place_of(gram))
}

// Round weights to write along the ruler, at most `most_gaps` steps from end to end.
pub fn Ruler.marks(self, most_gaps: Int) -> List<Int> {
  gap = (@to - @from).ceil_div(most_gaps)
  if @measure == :proportion { return @roundest_marks(gap) }
  step = round_number_from(gap)
  first = max(@from, 0).ceil_div(step)
  List.filled_by(@to / step - first + 1, i => (first + i) * step)
}

// No one step suits the whole ruler, so the roundest weights go on first, and others where they
// fit. One whose last digit is tiny beside a gap, as in 39 g between 30 g and 50 g, isn't round.
fn Ruler.roundest_marks(self, gap: Int) -> List<Int> {
  least_step = min(gap, @measure.length_of(100 * gram)) / 4
  var places = List<Int>()
  for (place, step) in round_places {
    if @from <= place <= @to
        and step >= least_step
        and places.all(it => (it - place).abs() >= gap) {
      places.push(place)
    }
  }

  places.sorted().map(place => @measure.weight_at(place))
}

const round_places: List<(Int, Int)> = list_round_places()

// Each is the place of a round weight, with the length of the step that it's round to. Those like
// 100 come first, and then those like 500, 200, 150, 110 and 105.
fn list_round_places() -> List<(Int, Int)> {
  var places = List<(Int, Int)>()
  for step in [1000, 500, 100, 50, 10, 5] {
    for digits in 100.round_up(step)..=1000 by step {
      for zeros in 0..8 {
        scaled = digits * 10.pow(zeros)
        if scaled % 1000 != 0 { continue }
        place = Measure.proportion.place_of(scaled / 1000)
        places.push((place, Measure.proportion.length_of(10000 * step / digits)))
      }
    }
  }

  places
}
