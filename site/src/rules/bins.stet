// Sorts potatoes into bins by their weight.
import ./measure { Measure }
import ./weight { Weight }

// A hundred percent, in the hundredths of a percent that a width by proportion is given in.
const whole = 10000

// There's a boundary at the weight `start`, and the others are worked outward from it by `width`,
// which is an amount on this measure.
pub data Slots { measure: Measure = :grams, width: Int, start: Int }
  where width >= 1 and start >= (if measure == :grams { 0 } else { 1 })

// `potatoes` has the positions in the harvest of those that landed here.
pub data Bin { from: Int, to: Int, potatoes: List<Int> }

// By proportion, the boundary that's this many steps up from the starting point, or down from it.
spec fn Slots.boundary(self, steps: Int) -> Int {
  decreases steps.abs()

  if steps == 0 { return @start }
  if steps > 0 {
    return (@boundary(steps - 1) * (10000 + @width)).ceil_div(10000)
  }

  max((@boundary(steps + 1) * 10000).floor_div(10000 + @width), 1)
}

// These two weights are neighboring boundaries.
spec fn Slots.has_slot(self, from: Int, to: Int) -> Bool {
  match @measure {
    :grams => to - from == @width and (from - @start).floor_mod(@width) == 0
    :proportion => any steps: Int { from == @boundary(steps) and to == @boundary(steps + 1) }
  }
}

// A row of boundaries that reaches past both weights, and may go further.
fn Slots.boundaries_around(self, lightest: Weight, heaviest: Weight) -> List<Int> {
  claim result.size >= 1 and result[0] <= lightest and heaviest < result[result.size - 1]
  claim every i in 1..result.size {
    result[i - 1] < result[i] and @has_slot(result[i - 1], result[i])
  }

  claim if @measure == :proportion {
    every weight in result { weight >= 1 }
  }

  if @measure == :grams {
    first = lightest - (lightest - @start).floor_mod(@width)
    return List.filled_by(max(heaviest - first, 0) / @width + 2, i => first + i * @width)
  }

  // Rounding makes a step down more than the undoing of a step up, so both go from the start.
  var row: List<Int> = [@start]
  while row[0] > lightest {
    // So far, the row ends at the starting point.
    invariant every i, weight in row { weight >= 1 and weight == @boundary(i + 1 - row.size) }

    row.insert(0, max(row[0] * whole / (whole + @width), 1))
  }

  spec steps_down = row.size - 1
  while row[row.size - 1] <= heaviest {
    invariant every i, weight in row { weight >= 1 and weight == @boundary(i - steps_down) }

    row.push((row[row.size - 1] * (whole + @width)).ceil_div(whole))
  }

  row
}

fn fill_bin(weights: [Weight], from: Int, to: Int) -> Bin {
  claim result.from == from and result.to == to
  claim every potato: Int {
    result.potatoes.has(potato) == (0 <= potato < weights.size and from <= weights[potato] < to)
  }

  claim result.potatoes.size == weights.count(weight => from <= weight < to)

  var potatoes = List<Int>()
  for potato, weight in weights {
    if from <= weight < to { potatoes.push(potato) }
  }

  Bin { from, to, potatoes }
}

// Returns a row of bins, from the lightest potato's to the heaviest's.
pub fn sort_into_bins(weights: [Weight], slots: Slots) -> List<Bin> {
  // Every potato lands in exactly one bin.
  claim every potato in 0..weights.size { result.count(bin => bin.potatoes.has(potato)) == 1 }

  // A weight on a boundary goes to the heavier side.
  claim every bin in result {
    every potato, weight in weights { bin.potatoes.has(potato) == (bin.from <= weight < bin.to) }
  }

  // The piles add up to the harvest, so none is lost and none is made up.
  claim result.sum(bin => bin.potatoes.size) == weights.size

  // The bins are as wide as was asked, and line up with the starting point.
  claim every bin in result { slots.has_slot(bin.from, bin.to) }

  // They have no gaps between them, and rounding never shrinks one to nothing.
  claim every i in 1..result.size { result[i].from == result[i - 1].to }
  claim every bin in result { bin.from < bin.to }

  // By proportion, 0 g is nowhere on the ruler, so no bin begins there.
  claim if slots.measure == :proportion {
    every bin in result { bin.from >= 1 }
  }

  lightest = weights.min() else return []
  heaviest = weights.max() else return []
  row = slots.boundaries_around(lightest, heaviest)
  var bins = List<Bin>(), at = 0
  while row[at + 1] <= lightest { at += 1 }
  while row[at] <= heaviest {
    invariant bins.sum(bin => bin.potatoes.size) == weights.count(weight => weight < row[at])
    invariant every potato, weight in weights {
      bins.count(bin => bin.potatoes.has(potato)) == (if weight < row[at] { 1 } else { 0 })
    }

    bins.push(fill_bin(weights, row[at], row[at + 1]))
    at += 1
  }

  bins
}
