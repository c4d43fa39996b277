// The two ways of laying weights along a ruler. A *place* is how far along it a weight lies, and a
// *length* is the gap between two places. By grams, both are just hundredths of a gram.
import ./weight { Weight, gram, grams, in_grams }

// By proportion, a place is a natural logarithm times this, which is fine enough to tell any two
// weights apart.
const places_per_log = 1e7

// `origin` is the weight at place 0.
pub table Measure | label: Str      | origin: Int {
  grams           | "By grams"      | 0
  proportion      | "By proportion" | 100 * gram
}

pub table Measure.other(self) -> Measure {
  :grams      => :proportion
  :proportion => :grams
}

pub fn Measure.place_of(self, weight: Int) -> Int {
  claim if self == :grams { result == weight }

  if self == :grams { return weight }
  ((F64(weight) / F64(@origin)).ln() * places_per_log).round().to_int()
    else panic("0 g has no place by proportion")
}

pub fn Measure.places_of(self, weights: [Weight]) -> List<Int> {
  claim result.size == weights.size
  claim every i, place in result { place == @place_of(weights[i]) }

  weights.map(weight => @place_of(weight))
}

// The weight at a place, to the nearest hundredth of a gram.
pub fn Measure.weight_at(self, place: Int) -> Int {
  claim if self == :grams { result == place }

  if self == :grams { return place }
  (F64(@origin) * (F64(place) / places_per_log).exp()).round().to_int()
    else panic("no ruler is that long")
}

// An *amount* is a length as the gardener reads it, in hundredths of a gram or of a percent. A
// percent is a gram at 100 g, so by either measure it's the weight that's added to the origin.
pub fn Measure.length_of(self, amount: Int) -> Int { @place_of(@origin + amount) }

pub fn Measure.amount_of(self, length: Int) -> Int { @weight_at(length) - @origin }

pub fn Measure.length_text(self, length: Int) -> Text { @amount_text(@amount_of(length)) }

pub fn Measure.amount_text(self, amount: Int) -> Text {
  match self {
    :grams => grams(amount)
    :proportion => "{in_grams(amount)}%"
  }
}
