import ../rules/bins { Slots, sort_into_bins }
import ../rules/dials { Dials }
import ../rules/ruler { Ruler }

pub fn stage_for(weights: [Weight]) -> Stage {
  Stage { width: 960.0, height: 600.0, ruler: Ruler.around(weights), level_count: 36 }
}

pub fn piles_of(weights: [Weight], width: Weight) -> Piles {
  Piles(stage_for(weights), weights, sort_into_bins(weights, Slots { width, start: 0 }))
}

test "crates stand at their bins' weights, and stop at the canvas's edge" {
  // The ruler runs from 90 g to 210 g, so a gram is 8 pixels.
  crates = piles_of([10000, 11000, 20000], 4000).crates
  expect crates.map(crate => (crate.left.round(), crate.right.round(), crate.count))
    == [(0.0, 240.0, 2), (240.0, 560.0, 0), (560.0, 880.0, 0), (880.0, 960.0, 1)]
}

test "each potato's spot is inside the crate for its weight" (weights: List<Weight>, share: u8) {
  stage = stage_for(weights)
  piles = piles_of(weights, Weight(stage.ruler.spread / (3 + Int(share) % 50)))
  for potato, spot in piles.spots {
    crate = piles.crates[spot.crate]
    expect crate.left <= stage.x_of(weights[potato]) < crate.right
    expect crate.left < spot.at.x < crate.right and spot.at.y < stage.ground()
    expect F64(crate.count) * piles.rise <= stage.pile_room() + 0.001
  }
}

fn expect_all_in_crates_by_proportion(weights: [Weight], width: Int, start: Int) {
  ruler = Ruler.around(weights, :proportion)
  stage = Stage { ..stage_for(weights), ruler }
  piles = Piles(stage, weights, sort_into_bins(weights, Dials(ruler).setting(width, start)))
  for potato, spot in piles.spots {
    crate = piles.crates[spot.crate]
    expect 0.0 <= crate.left <= stage.x_of(weights[potato]) < crate.right <= stage.width
    expect crate.left < spot.at.x < crate.right and spot.at.y < stage.ground() and spot.radius > 0.0
    expect F64(crate.count) * piles.rise <= stage.pile_room() + 0.001
  }
}

test "by proportion, each potato's spot is inside the crate for its weight" (
  weights: List<Weight>,
  width: u16,
  start: u16,
) {
  expect_all_in_crates_by_proportion(weights, width, start)
}

test "by proportion, the shortest and longest harvests fit the narrowest and widest slots" {
  lists: List<List<Weight>> = [[15000], [1, 500000], [1], [500000]]
  for weights in lists {
    expect_all_in_crates_by_proportion(weights, each(0, 9_999_999), each(0, 9999))
  }
}

test "where rounding makes bins uneven, a potato neither bulges out of its crate nor floats over it" {
  // The lightest bin is from 0.01 g to 0.02 g, which is long beside 30% and short beside 6900%.
  weights: List<Weight> = [1, 500000]
  ruler = Ruler.around(weights, :proportion)
  stage = Stage { ..stage_for(weights), ruler }
  bins = sort_into_bins(weights, Dials(ruler).setting(each(3000, 690000), 10000))
  expect (bins[0].from, bins[0].to) == (1, 2)
  piles = Piles(stage, weights, bins)
  for spot in piles.spots {
    expect 2.0 * spot.radius <= 1.12 * piles.crates[spot.crate].width()
    expect spot.at.y + spot.radius >= stage.ground() - piles.rise
  }
}
