import ../rules/bins { Slots, sort_into_bins }
import ../rules/ruler { Ruler }

pub fn stage_for(weights: [Weight]) -> Stage {
  Stage { width: 960.0, height: 600.0, ruler: Ruler.around(weights), level_count: 36 }
}

pub fn piles_of(weights: [Weight], width: Weight) -> Piles {
  Piles(stage_for(weights), weights, sort_into_bins(weights, Slots { width, start: 0 }))
}

test "crates stand at their bins' weights, and stop at the canvas's edge" {
  // The ruler runs from 90 g to 210 g, so a gram is 8 pixels.
  crates = piles_of([10000, 11000, 20000], 4000).crates
  expect crates.map(crate => (crate.left.round(), crate.right.round(), crate.count))
    == [(0.0, 240.0, 2), (240.0, 560.0, 0), (560.0, 880.0, 0), (880.0, 960.0, 1)]
}

test "each potato's spot is inside the crate for its weight" (weights: List<Weight>, share: u8) {
  stage = stage_for(weights)
  piles = piles_of(weights, Weight(stage.ruler.spread / (3 + Int(share) % 50)))
  for potato, spot in piles.spots {
    crate = piles.crates[spot.crate]
    expect crate.left <= stage.x_of(weights[potato]) < crate.right
    expect crate.left < spot.at.x < crate.right and spot.at.y < stage.ground()
    expect F64(crate.count) * piles.rise <= stage.pile_room() + 0.001
  }
}
