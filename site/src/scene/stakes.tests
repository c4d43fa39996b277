import ../rules/ruler { Ruler }
import ../rules/weight { Weight }

// The ruler runs from 0 g to 1,200 g, so 4 g is a pixel.
const narrow = Stage {
  width: 300.0,
  height: 480.0,
  ruler: Ruler { from: 0, to: 120000, spread: 100000, notch: 1000 },
  level_count: 36,
}

fn positions(weights: [Int]) -> List<(F64, F64)> {
  stand_stakes(narrow, weights).map(stake => (stake.x.round(), stake.sign_x.round()))
}

test "a stake stands upright at its weight, with that figure" {
  expect positions([20000, 60000]) == [(50.0, 50.0), (150.0, 150.0)]
  expect stand_stakes(narrow, [20000, 60050]).map(stake => stake.figure)
    == ["200\u{a0}g", "600.5\u{a0}g"]
  expect positions([]).is_empty()
}

test "crowded stakes lean apart, with their points still at their weights" {
  // Each sign takes 51 pixels, with its gap.
  expect positions([58000, 60000, 62000]) == [(145.0, 99.0), (150.0, 150.0), (155.0, 201.0)]
}

test "signs are in order, clear of each other and inside the picture" (three: [Weight; 3]) {
  weights = three.map(weight => Int(weight) % 120000).sorted()
  var edge = 0.0
  for stake in stand_stakes(narrow, weights[..each(1, 2, 3)]) {
    expect stake.sign_x - stake.sign_width / 2.0 > edge
    edge = stake.sign_x + stake.sign_width / 2.0
  }

  expect edge < narrow.width
}
