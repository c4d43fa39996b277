test "a ruler leaves a tenth of the spread on each side" {
  ruler = Ruler.around([25000, 5000, 9000])
  expect ruler == Ruler { from: 3000, to: 27000, spread: 20000, notch: 100 }
  expect ruler.marks(6) == [5000, 10000, 15000, 20000, 25000]
}

test "a lone potato gets room, and no mark is below zero" {
  ruler = Ruler.around([200])
  expect ruler == Ruler { from: -400, to: 800, spread: 1000, notch: 10 }
  expect ruler.marks(6) == [0, 200, 400, 600, 800]
}

test "by proportion, a ruler leaves a tenth of the length on each side, and keeps its notch" {
  // From 50 g to 200 g is two doublings, each 6,931,472 long.
  expect Ruler.around([20000, 5000, 9000], :proportion)
    == Ruler { measure: :proportion, from: -8317766, to: 8317766, spread: 13862944, notch: 100 }
}

test "by proportion, the marks are round grams" {
  expect Ruler.around([2000, 40000], :proportion).marks(6) == [2000, 5000, 10000, 20000, 50000]
  expect Ruler.around([2000, 45000], :proportion).marks(15)
    == [1500, 2000, 3000, 5000, 7000, 10000, 15000, 20000, 30000, 50000]
  expect Ruler.around([1, 500000], :proportion).marks(6) == [1, 100, 10000, 1000000]
  expect Ruler.around([15000], :proportion).marks(6) == [14000, 15000, 16000]
}

test "by proportion, the marks are on the ruler, and leave room for their labels" (
  a: Weight,
  b: Weight,
  more_gaps: u8,
) {
  ruler = Ruler.around([a, each(a, b)], :proportion)
  gaps = 5 + Int(more_gaps) % 15
  places = ruler.marks(gaps).map(mark => ruler.measure.place_of(mark))
  expect places.size >= (if a < 20 { 1 } else { 2 })
  expect places.all(place => ruler.from <= place <= ruler.to)
  for i in 1..places.size {
    expect (places[i] - places[i - 1]) * gaps >= ruler.to - ruler.from
  }
}
