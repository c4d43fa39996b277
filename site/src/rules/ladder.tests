fn ladder_for(weights: [Weight]) -> Ladder { Ladder.for_harvest(weights, Ruler.around(weights)) }

fn suggestion(weights: [Weight]) -> Int {
  ladder = ladder_for(weights)
  ladder.smoothings[ladder.suggested]
}

// These 32 have a standard deviation of 50 g, and 50 g ÷ 32^0.2 is 25 g.
fn two_heaps() -> List<Weight> { [Weight(10100), 20100].repeat(16) }

test "the ladder runs from very light smoothing to a third of the spread" {
  ladder = ladder_for(two_heaps())
  expect ladder.smoothings.first() == 70 and ladder.smoothings.last() == 3600
  expect suggestion(two_heaps()) == 2500
}

test "one giant doesn't change the suggestion" {
  expect suggestion(two_heaps() + [Weight(490000)]) == 2500
}

test "ten outliers get the smoothing that they need, even beside a giant, and nine don't" {
  // These ten have a standard deviation of 100 g, and 100 g ÷ 10^0.2 is 63.1 g.
  bakers = [Weight(70100), 90100].repeat(5)
  crop = two_heaps().repeat(2)
  expect suggestion(crop + bakers) == 7000
  expect suggestion(crop + bakers + [Weight(490000)]) == 7000
  expect suggestion(crop + bakers[1..]) == suggestion(crop)
}

test "the suggestion covers the step of coarse scales" {
  expect suggestion([Weight(8000), 9000, 10000, 11000, 12000].repeat(100)) == 1000
}

test "any harvest gets a rising ladder, with the suggestion on it" (weights: List<Weight>) {
  ladder = ladder_for(weights)
  expect 20 <= ladder.smoothings.size <= 60
  expect 1 <= ladder.suggested < ladder.smoothings.size
  for i in 1..ladder.smoothings.size { expect ladder.smoothings[i - 1] < ladder.smoothings[i] }
}
