test "a weight on a boundary goes to the heavier side" {
  expect sort_into_bins([10000, 9999, 10001, 12000], Slots { width: 2000, start: 0 }) == [
    Bin { from: 8000, to: 10000, potatoes: [1] },
    Bin { from: 10000, to: 12000, potatoes: [0, 2] },
    Bin { from: 12000, to: 14000, potatoes: [3] },
  ]
}

test "a potato that's lighter than the starting point still has a bin" {
  expect sort_into_bins([3, 50], Slots { width: 20, start: 15 }) == [
    Bin { from: -5, to: 15, potatoes: [0] },
    Bin { from: 15, to: 35, potatoes: [] },
    Bin { from: 35, to: 55, potatoes: [1] },
  ]
}

expect sort_into_bins([], Slots { width: 20, start: 0 }).is_empty()

test "the row lines up with the starting point, and has no spare bins" (
  numbers: List<u8>,
  width: u8,
  start: u8,
) {
  slots = Slots { width: Int(width) + 1, start: Int(start) }
  bins = sort_into_bins(numbers.map(number => Weight(Int(number) + 1)), slots)
  expect bins.all(bin => (bin.from - slots.start) % slots.width == 0)
  expect bins.first()?.potatoes.size != 0 and bins.last()?.potatoes.size != 0
}
