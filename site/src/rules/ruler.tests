test "a ruler leaves a tenth of the spread on each side" {
  ruler = Ruler.around([25000, 5000, 9000])
  expect ruler == Ruler { from: 3000, to: 27000, spread: 20000, notch: 100 }
  expect ruler.marks(6) == [5000, 10000, 15000, 20000, 25000]
  expect ruler.round(8449) == 8400 and ruler.round(8450) == 8500
}

test "a lone potato gets room, and no mark is below zero" {
  ruler = Ruler.around([200])
  expect ruler == Ruler { from: -400, to: 800, spread: 1000, notch: 10 }
  expect ruler.marks(6) == [0, 200, 400, 600, 800]
}

expect [0, 1, 3, 20, 21, 501].map(round_number_from) == [1, 1, 5, 20, 50, 1000]
