// The notch is 10 g.
fn names_of(weights: [Int]) -> List<Int> {
  name_summits(weights.map(weight => Summit { weight, is_lasting: true }), 1000, dividers: [])
}

test "a step is made finer while it's over a tenth of the weight, down to 0.01 g" {
  expect names_of([10449]) == [10000] and names_of([9949]) == [9900]
  expect names_of([1049, 949, 104, 94, 4]) == [1000, 950, 100, 94, 4]
}

test "a peak at 0 g or below has the lightest name" { expect names_of([each(1, 0, -480)]) == [1] }

test "only the peaks that share a name get finer ones, and no finer than they need" {
  expect names_of([11600, 12392, 13449]) == [11600, 12400, 13000]
  expect names_of([11640, 11964, 12036]) == [11600, 11960, 12040]
  expect names_of([12001, 12003]) == [12001, 12003]
}

test "two peaks that share a name are both made finer, though their steps differ" {
  expect names_of([9962, 10312]) == [9960, 10300]
}

test "names are made finer again if that brings two of them together" {
  // These are 110 g, 110 g, 120 g and 120 g at first, and then the middle two are both 115 g.
  expect names_of([10610, 11462, 11523, 12410]) == [10600, 11460, 11520, 12400]
}

fn names_around(weights: [Int], divider: Int) -> List<Int> {
  name_summits(weights.map(weight => Summit { weight, is_lasting: true }), 1000, [divider])
}

// A name that's on a dividing weight or past it is made finer, and no finer than it needs.
test names_around {
  [10640, 11640], 11100 => [11000, 12000]
  [10640, 11640], 11000 => [10600, 12000]
  [10640, 11440], 11000 => [10600, 11400]
  [10964, 11640], 11000 => [10960, 12000]
  [-480, 3], 2          => [1, 3]
}

type Light = Int where 1 <= it <= 30000
type Gap = Int where 1 <= it <= 1200

// The nearest multiple of the step at a position in 10 g, 1 g, 0.1 g and 0.01 g.
fn plain_name(weight: Int, position: Int) -> Int {
  step = [1000, 100, 10, 1][min(position, 3)]
  weight - weight % step + if 2 * (weight % step) >= step { step } else { 0 }
}

test "two peaks are named as a plain model names them" (
  light: Light,
  gap: Gap,
  lasting: (Bool, Bool),
) {
  heavy = light + gap
  start = [light, heavy].map(weight => [10000, 1000, 100].count(least => weight < least))
  tries = List.filled_by(4, i => [plain_name(light, start[0] + i), plain_name(heavy, start[1] + i)])
  expected = tries.first_where(names => names[0] != names[1] or lasting != (true, true))
  summits = [
    Summit { weight: light, is_lasting: lasting.0 },
    Summit { weight: heavy, is_lasting: lasting.1 },
  ]
  expect expected?.list() == name_summits(summits, 1000, dividers: [])
}
