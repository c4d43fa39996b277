import ./bins { sort_into_bins }
import ./weight { Weight }

fn dials() -> Dials { Dials(Ruler.around([5000, 25000])) }

test "a setting is brought onto the dials" {
  expect dials().first_setting() == Slots { width: 1000, start: 0 }
  expect dials().setting(1, 0).width == 400 and dials().setting(99999, 0).width == 8000
  expect dials().setting(1050, -300) == Slots { width: 1000, start: 700 }
}

test "no harvest can be cut into more than about a hundred bins" (a: u16, b: u16) {
  ruler = Ruler.around([Int(a) + 1, Int(b) * 7 + 1])
  expect ruler.spread / Dials(ruler).setting(0, 0).width <= 100
}

test "the trial settings all differ, and a jiggle always changes the slots" (
  a: Weight,
  b: Weight,
  luck: Int,
) {
  any_dials = Dials(Ruler.around([a, each(b, a)], each(Measure.grams, :proportion)))
  settings = any_dials.trial_settings()
  expect Set.of(settings).size == 12
  for slots in settings { expect any_dials.jiggled(slots, luck) != slots }
}

fn by_proportion(lightest: Weight, heaviest: Weight) -> Dials {
  Dials(Ruler.around([lightest, heaviest], :proportion))
}

fn percent_from(percent: Int, grams: Int) -> Slots {
  Slots { measure: :proportion, width: 100 * percent, start: 100 * grams }
}

test "by proportion, widths run from a fiftieth of the harvest's length to two fifths" {
  // 32^(1/50) is 1.072, and 32^(2/5) is 4.
  wide = by_proportion(1000, 32000)
  expect (wide.narrowest, wide.widest) == (700, 30000)
  expect wide.first_setting() == percent_from(20, 100)
  expect wide.setting(1050, 10550) == percent_from(10, 105) and wide.last_start(1000) == 10900
  lone = by_proportion(15000, 15000)
  expect (lone.narrowest, lone.widest) == (100, 800) and lone.last_start(100) == 10000
}

test "by proportion, the slots slide along the ruler, and wrap around" {
  wide = by_proportion(1000, 32000)
  half_as_much_again = Measure.proportion.length_of(5000)
  expect wide.slid(percent_from(100, 120), half_as_much_again) == percent_from(100, 180)
  expect wide.slid(percent_from(100, 160), half_as_much_again) == percent_from(100, 120)
  expect wide.slid(percent_from(100, 120), -half_as_much_again) == percent_from(100, 160)

  // Half of a bin from 100 g to 400 g ends at 200 g.
  expect wide.trial_settings()[10..] == [percent_from(300, 100), percent_from(300, 200)]
}

test "by proportion, no harvest can be cut into more than about a hundred bins" (
  a: u16,
  b: Weight,
) {
  weights = [Weight(Int(a) + 1), b]
  expect sort_into_bins(weights, by_proportion(weights[0], b).setting(0, 0)).size <= 100
}

test "every jiggle and slide leaves the slots on the dials" (a: Weight, b: Weight, luck: i32) {
  any_dials = Dials(Ruler.around([a, b], each(Measure.grams, :proportion)))
  jiggled = any_dials.jiggled(any_dials.first_setting(), luck)
  expect any_dials.slid(jiggled, 0) == jiggled
  for slots in [jiggled, any_dials.slid(jiggled, luck)] {
    expect any_dials.narrowest <= slots.width <= any_dials.widest
    expect any_dials.measure.origin <= slots.start <= any_dials.last_start(slots.width)
  }
}
