import ../rules/bins { Slots, sort_into_bins }
import ../rules/ruler { Ruler }
import ../rules/weight { Weight }
import ./stage { Stage }

fn piles_at(width: Weight) -> Piles {
  weights: List<Weight> = [10000, 11000, 20000, 11500, 14000, 10500]
  stage = Stage { width: 960.0, height: 600.0, ruler: Ruler.around(weights), level_count: 36 }
  Piles(stage, weights, sort_into_bins(weights, Slots { width, start: 0 }))
}

fn run(edit tumble: Tumble, piles: Piles, frames: Int) {
  for _ in 0..frames { tumble.advance(0.02, piles.spots, 960.0) }
}

test "potatoes are counted as they land, and the heaviest rides furthest" {
  piles = piles_at(4000)
  var tumble = Tumble(6)
  run(edit tumble, piles, 10)
  expect tumble.landed_counts(piles) == [0, 0, 0, 0]
  run(edit tumble, piles, 95)
  expect tumble.landed_counts(piles) == [4, 1, 0, 0] and tumble.potatoes[2].phase == :riding
  run(edit tumble, piles, 100)
  expect tumble.landed_counts(piles) == [4, 1, 0, 1] and tumble.is_still()
}

test "however the slots change on the way, each potato ends in its spot" (changes: List<(u8, u8)>) {
  var tumble = Tumble(6)
  for (width, frames) in changes { run(edit tumble, piles_at(200 + Int(width) * 15), frames) }
  last = piles_at(1000)
  run(edit tumble, last, 250)
  expect tumble.is_still()
  expect tumble.potatoes.map(potato => potato.at) == last.spots.map(spot => spot.at)
}
