import random

fn ladder_for(weights: [Weight]) -> Ladder { Ladder.for_harvest(weights, Ruler.around(weights)) }

fn suggestion(weights: [Weight]) -> Int {
  ladder = ladder_for(weights)
  ladder.smoothings[ladder.suggested]
}

// These 32 have a standard deviation of 50 g, and 50 g ÷ 32^0.2 is 25 g.
fn equal_heaps() -> List<Weight> { [Weight(10100), 20100].repeat(16) }

test "the ladder runs from very light smoothing to a third of the spread" {
  ladder = ladder_for(equal_heaps())
  expect ladder.smoothings.first() == 70 and ladder.smoothings.last() == 3600
  expect suggestion(equal_heaps()) == 2500
}

test "one giant doesn't change the suggestion" {
  expect suggestion(equal_heaps() + [Weight(490000)]) == 2500
}

test "ten outliers get the smoothing that they need, even beside a giant, and nine don't" {
  // These ten have a standard deviation of 100 g, and 100 g ÷ 10^0.2 is 63.1 g.
  bakers = [Weight(70100), 90100].repeat(5)
  crop = equal_heaps().repeat(2)
  expect suggestion(crop + bakers) == 7000
  expect suggestion(crop + bakers + [Weight(490000)]) == 7000
  expect suggestion(crop + bakers[1..]) == suggestion(crop)
}

// One to six heaps from 100 g to 200 g, on any scales. A heap may be most of the harvest, or most
// of its outliers.
fn tied_heaps(luck: Int) -> List<Weight> {
  var rng = random.new(luck), weights = List<Weight>()
  step = [1, 100, 500, 1000, 2500][rng.below(5)]
  for heap in 0..=rng.below(6) {
    weight = Weight(10000 + step * rng.below(10000 / step + 1))
    count = if heap == 0 { rng.between(15, 80) } else { [1, 2, 4, 6, 12, 30][rng.below(6)] }
    weights.extend([weight].repeat(count))
  }

  weights
}

test "however many potatoes weigh the same, it doesn't matter how far off a giant is" (
  luck: Int,
  measure: Measure,
) {
  crop = tied_heaps(luck)
  suggestions = [Weight(250000), 500000].map(giant => {
    ladder = Ladder.for_harvest(crop + [giant], Ruler.around(crop + [giant], measure))

    // The lightest levels do depend on the giant, but never reach 5 g or 0.5%.
    max(
      ladder.smoothings[ladder.suggested],
      measure.length_of(if measure == :grams { 500 } else { 50 }),
    )
  })

  expect suggestions[0] == suggestions[1]
  expect 2 * suggestions[0] <= measure.length_of(10000)
}

test "the suggestion covers the step of coarse scales" {
  expect suggestion([Weight(8000), 9000, 10000, 11000, 12000].repeat(100)) == 1000
}

test "any harvest gets a rising ladder, with the suggestion on it" (weights: List<Weight>) {
  ladder = Ladder.for_harvest(weights, Ruler.around(weights, each(Measure.grams, :proportion)))
  expect 20 <= ladder.smoothings.size <= 60
  expect 1 <= ladder.suggested < ladder.smoothings.size
  for i in 1..ladder.smoothings.size { expect ladder.smoothings[i - 1] < ladder.smoothings[i] }
}

// The lightest level, the suggested one and the heaviest.
fn percents(weights: [Weight]) -> List<Text> {
  ladder = Ladder.for_harvest(weights, Ruler.around(weights, :proportion))
  [0, ladder.suggested, ladder.smoothings.size - 1].map(
    at => Measure.proportion.length_text(ladder.smoothings[at])
  )
}

test "by proportion, the ladder's ends and its suggestion are measured along that ruler" {
  // These are 0.688 apart. A 150th of that is 0.46%, a third 25.8%, and half ÷ 32^0.2 is 18.8%.
  expect percents(equal_heaps()) == ["0.5%", "20%", "28%"]
  expect percents(equal_heaps() + [Weight(490000)])[1] == "20%"
}

test "by proportion, the levels and the suggestion reach half a step up from the fifth lightest" {
  // Half the length from 10 g to 20 g is 41.4%, from 20 g 22.5%, and from 30 g 15.5%.
  expect percents([Weight(1000)].repeat(6))[1..] == ["45%", "45%"]
  expect percents([Weight(1000)].repeat(5) + [Weight(3000)].repeat(200))[1] == "45%"
  expect percents([Weight(1000)].repeat(4) + [Weight(3000)].repeat(200))[1] == "16%"

  // Among fewer it's the heaviest, and from 50 g to 60 g is 9.5%.
  expect smoothing_to_merge_marks([4000, 5000, 3000], :proportion) == 911608
}

test "by proportion, a giant that's off the scales' marks doesn't hide their step" {
  expect percents([Weight(1000), 2000, 3000].repeat(10) + [Weight(400100)])[1] == "45%"
}

test "by proportion, every level is exactly the round percent that's stated" {
  for level in levels_by_proportion {
    amount = Measure.proportion.amount_of(level)
    expect Measure.proportion.length_of(amount) == level
    expect amount % 10.pow(amount.ilog10() - 1) == 0
  }
}

test "by proportion, a ladder has 20 to 60 levels, from the shortest harvest to the longest" {
  for lightest in [1, 100, 2500] {
    for part in 0..=200 {
      heaviest = Weight(500000.0.pow(F64(part) / 200.0).to_int_clamped(lightest, 500000))
      weights = [Weight(lightest), heaviest] + [Weight(max(heaviest - 1, 1)), heaviest].repeat(8)
      ladder = Ladder.for_harvest(weights, Ruler.around(weights, :proportion))
      expect 20 <= ladder.smoothings.size <= 60
    }
  }
}
