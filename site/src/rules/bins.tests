test "a weight on a boundary goes to the heavier side" {
  expect sort_into_bins([10000, 9999, 10001, 12000], Slots { width: 2000, start: 0 }) == [
    Bin { from: 8000, to: 10000, potatoes: [1] },
    Bin { from: 10000, to: 12000, potatoes: [0, 2] },
    Bin { from: 12000, to: 14000, potatoes: [3] },
  ]
}

test "a potato that's lighter than the starting point still has a bin" {
  expect sort_into_bins([3, 50], Slots { width: 20, start: 15 }) == [
    Bin { from: -5, to: 15, potatoes: [0] },
    Bin { from: 15, to: 35, potatoes: [] },
    Bin { from: 35, to: 55, potatoes: [1] },
  ]
}

expect sort_into_bins([], Slots { width: 20, start: 0 }).is_empty()

test "the row lines up with the starting point, and has no spare bins" (
  numbers: List<u8>,
  width: u8,
  start: u8,
) {
  slots = Slots { width: Int(width) + 1, start: Int(start) }
  bins = sort_into_bins(numbers.map(number => Weight(Int(number) + 1)), slots)
  expect bins.all(bin => (bin.from - slots.start) % slots.width == 0)
  expect bins.first()?.potatoes.size != 0 and bins.last()?.potatoes.size != 0
}

fn by_proportion(weights: [Weight], percent: Int, start: Int) -> List<Bin> {
  sort_into_bins(weights, Slots { measure: :proportion, width: 100 * percent, start })
}

const on_the_edge: List<Weight> = [
  9089, 9090, 9999, 10000, 10999, 11000, 12100, 13310, 14641, 16105, 16106,
]

test "by proportion, boundaries are rounded away from the starting point" {
  bins = by_proportion(on_the_edge, 10, 10000)
  expect bins.map(bin => bin.from) == [8263, 9090, 10000, 11000, 12100, 13310, 14641, 16106]
  expect bins.map(bin => bin.potatoes.size) == [1, 2, 2, 1, 1, 1, 2, 1]
  expect bins.last()?.to == 17717
}

test "by proportion, every boundary moves with the starting point" {
  bins = by_proportion(on_the_edge, 10, 10500)
  expect bins.map(bin => bin.from) == [8677, 9545, 10500, 11550, 12705, 13976, 15374]
  expect bins.map(bin => bin.potatoes.size) == [2, 2, 2, 1, 1, 1, 2]
}

test "by proportion, the lightest boundary is 0.01 g and not 0 g" {
  expect by_proportion([1, 2, 500000], 7000, 10000) == [
    Bin { from: 1, to: 140, potatoes: [0, 1] },
    Bin { from: 140, to: 10000, potatoes: [] },
    Bin { from: 10000, to: 710000, potatoes: [2] },
  ]
  expect by_proportion([1, 2], 1, 10000).map(bin => (bin.from, bin.to)) == [(1, 2), (2, 3)]
  expect by_proportion([1], 18900, 10000) == [Bin { from: 1, to: 52, potatoes: [0] }]
}

test "by proportion, the row has no spare bins" (weights: List<Weight>, percent: u8, shift: u8) {
  bins = by_proportion(weights, Int(percent) + 1, 10000 + 100 * min(Int(shift), Int(percent)))
  expect bins.first()?.potatoes.size != 0 and bins.last()?.potatoes.size != 0
}
