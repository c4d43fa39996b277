import ./weight { Weight }

fn dials() -> Dials { Dials(Ruler.around([5000, 25000])) }

test "a setting is brought onto the dials" {
  expect dials().first_setting() == Slots { width: 1000, start: 0 }
  expect dials().setting(1, 0).width == 400 and dials().setting(99999, 0).width == 8000
  expect dials().setting(1050, -300) == Slots { width: 1000, start: 700 }
}

test "no harvest can be cut into more than about a hundred bins" (a: u16, b: u16) {
  ruler = Ruler.around([Int(a) + 1, Int(b) * 7 + 1])
  expect ruler.spread / Dials(ruler).setting(0, 0).width <= 100
}

test "the trial settings all differ, and a jiggle always changes the slots" (
  a: Weight,
  b: Weight,
  luck: Int,
) {
  any_dials = Dials(Ruler.around([a, b]))
  settings = any_dials.trial_settings()
  expect Set.of(settings).size == 12
  for slots in settings { expect any_dials.jiggled(slots, luck) != slots }
}
