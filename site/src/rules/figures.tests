test "if the nearest round figure won't do, the one on the bottom's other side may" {
  dip = Dip { lighter: 10900, bottom: 11400, heavier: 16000, last_light: 10900, first_heavy: 16000 }
  expect figure_for(dip, [], 1000) == 12000
}

fn between_potatoes(last_light: Weight, first_heavy: Weight) -> Int? {
  figure_for(Dip { lighter: 2000, bottom: 5030, heavier: 8000, last_light, first_heavy }, [], 100)
}

// A figure gives up roundness before nearness, and both before the bags.
test between_potatoes {
  4000, 6000 => 5000
  5000, 6000 => 5100
  5000, 5090 => 5030
  5100, 6000 => 5110
  5129, 6000 => 5130
  5130, 6000 => 5200
  4000, 4650 => 4600
  4610, 4650 => 4650
  7999, 9000 => none
  1000, 2000 => none
}
