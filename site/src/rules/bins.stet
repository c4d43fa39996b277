// Sorts potatoes into bins by their weight.
import ./weight { Weight, heaviest_potato }

pub type Start = Int where 0 <= it <= heaviest_potato

// There's a boundary at `start`, and another every `width` on both sides of it.
pub data Slots { width: Weight, start: Start }

// `potatoes` has the positions in the harvest of those that landed here.
pub data Bin { from: Int, to: Int, potatoes: List<Int> }

// The lighter boundary of the slot that a weight drops through.
fn Slots.boundary_under(self, weight: Weight) -> Int {
  claim result <= weight < result + @width
  claim (result - @start).floor_mod(@width) == 0

  weight - (weight - @start).floor_mod(@width)
}

fn fill_bin(weights: [Weight], from: Int, to: Int) -> Bin {
  claim result.from == from and result.to == to
  claim every potato: Int {
    result.potatoes.has(potato) == (0 <= potato < weights.size and from <= weights[potato] < to)
  }

  claim result.potatoes.size == weights.count(weight => from <= weight < to)

  var potatoes = List<Int>()
  for potato, weight in weights {
    if from <= weight < to { potatoes.push(potato) }
  }

  Bin { from, to, potatoes }
}

// Returns a row of bins, from the lightest potato's to the heaviest's.
pub fn sort_into_bins(weights: [Weight], slots: Slots) -> List<Bin> {
  // Every potato lands in exactly one bin.
  claim every potato in 0..weights.size { result.count(bin => bin.potatoes.has(potato)) == 1 }

  // A weight on a boundary goes to the heavier side.
  claim every bin in result {
    every potato, weight in weights { bin.potatoes.has(potato) == (bin.from <= weight < bin.to) }
  }

  // The piles add up to the harvest, so none is lost and none is made up.
  claim result.sum(bin => bin.potatoes.size) == weights.size

  // The bins are as wide as was asked, and have no gaps between them.
  claim every bin in result { bin.to - bin.from == slots.width }
  claim every i in 1..result.size { result[i].from == result[i - 1].to }

  // Their boundaries line up with the starting point.
  claim if result.size > 0 { (result[0].from - slots.start).floor_mod(slots.width) == 0 }

  lightest = weights.min() else return []
  heaviest = weights.max() else return []
  var bins = List<Bin>(), from = slots.boundary_under(lightest)
  while from <= heaviest {
    invariant bins.sum(bin => bin.potatoes.size) == weights.count(weight => weight < from)
    invariant every potato, weight in weights {
      bins.count(bin => bin.potatoes.has(potato)) == (if weight < from { 1 } else { 0 })
    }

    bins.push(fill_bin(weights, from, from + slots.width))
    from += slots.width
  }

  bins
}
