import ./weight { Weight }

fn smoothed(weights: [Weight], smoothing: Int) -> Curve {
  smooth(weights, Ruler.around(weights), smoothing)
}

fn Curve.peaks(self) -> List<Int> { @hills().map(hill => hill.peak) }

test "two equal bells merge when the smoothing is half the gap between them" {
  expect smoothed([10000, 20000], 500).peaks() == [10000, 20000]
  expect smoothed([10000, 20000], 4900).peaks().size == 2
  expect smoothed([10000, 20000], 5000).peaks() == [15000]
}

test "the density is the normal distribution's" {
  curve = smoothed([10000, 10000, 20000], 500)
  expect curve.density_at(10000).is_near(2.0 * 0.398942 / 500.0, 1e-8)
  expect curve.density_at(20500).is_near(0.241971 / 500.0, 1e-8)
}

// The proof leaves out far bells just as the code does, so this checks that they don't matter.
test "a curve is the sum of its potatoes' whole bells" (weights: List<Weight>, share: u8) {
  curve = smoothed(weights, max(Ruler.around(weights).spread / (3 + Int(share)), 10))
  for at in 0..curve.heights.size by 7 {
    exact = weights.sum(weight => {
      gap = F64(curve.from + at * curve.step - weight)
      (-gap * gap / F64(2 * curve.smoothing * curve.smoothing)).exp()
    })

    // Rounding moves a height by up to a half, and filling a ripple adds one.
    expect -0.52 <= F64(curve.heights[at]) - 1e9 * exact <= 1.52
  }
}

test "evenly spaced weights make one flat top, with no ripples" {
  weights = List.filled_by(201, i => Weight(10000 + i * 100))
  expect smoothed(weights, 500).peaks() == [20000]
}

test "a flat top doesn't ripple when it's halfway between two heights" {
  weights = List.filled_by(26, i => Weight(5000 + i * 403))
  expect smoothed(weights, 500).peaks().size == 1
}

test without_ripples {
  [5, 4, 4, 5, 4, 9] => [5, 5, 5, 5, 5, 9]
  [9, 4, 5]          => [9, 5, 5]
  [5, 3, 5]          => [5, 3, 5]
  [4, 5, 4, 3]       => [4, 5, 4, 3]
}

test "neighboring hills meet at the valley" {
  curve = smoothed([10000, 20000], 2000)
  expect curve.hills()
    == [Hill { from: 9000, peak: 10000, to: 15000 }, Hill { from: 15000, peak: 20000, to: 21020 }]
}

test "a valley's floor goes to the heavier hill, and a hill at either end still holds its peak" {
  curve = Curve { smoothing: 1, from: 100, step: 10, heights: [7, 3, 3, 1, 1, 4, 4, 9] }
  expect curve.hills()
    == [Hill { from: 100, peak: 100, to: 130 }, Hill { from: 130, peak: 170, to: 180 }]
}

test "each potato is under exactly one hill" (weights: List<Weight>, share: u8) {
  curve = smoothed(weights, max(Ruler.around(weights).spread / (3 + Int(share)), 10))
  hills = curve.hills()
  for weight in weights { expect hills.count(hill => hill.holds(weight)) == 1 }
}

fn bottoms(weights: [Weight], smoothing: Int) -> List<Bottom> {
  curve = smoothed(weights, smoothing)
  curve.hills()[1..].map(hill => curve.bottom_before(hill, weights))
}

test "a sharp bottom is found between the heights, even between two that are equal" {
  // The heights are 0.2 g apart from 90 g, so 150.1 g is halfway between two of them.
  expect bottoms([10000, 20020], 2000) == [Bottom { from: 15010, to: 15010 }]
  expect bottoms([10000, 20006], 2000) == [Bottom { from: 15003, to: 15003 }]
}

test "a flat bottom runs from where one bell fades out to where the next begins" {
  // From 6.38 standard deviations out, a bell rounds to a billionth or to nothing, which is filled
  // in. The heights are 0.16 g apart.
  expect bottoms([10000, 20000], 200) == [Bottom { from: 11288, to: 18712 }]
}

fn plain_height(weights: [Weight], smoothing: Int, at: Int) -> F64 {
  weights.sum(weight => (-F64(at - weight).powi(2) / F64(2 * smoothing * smoothing)).exp())
}

test "nowhere in a dip is lower than its bottom" (weights: List<Weight>, share: u8) {
  smoothing = max(Ruler.around(weights).spread / (3 + Int(share)), 10)
  curve = smoothed(weights, smoothing)
  hills = curve.hills()
  for i in 1..hills.size {
    bottom = curve.bottom_before(hills[i], weights)
    (from, to) = (hills[i - 1].peak, hills[i].peak)
    expect from <= bottom.from <= bottom.to <= to
    highest = max(
      plain_height(weights, smoothing, bottom.from),
      plain_height(weights, smoothing, bottom.to),
    )
    others = List.filled_by(21, k => from + (to - from) * k / 20) + [bottom.from - 1, bottom.to + 1]

    // The curve can't tell heights apart that are within two billionths of a bell.
    expect others.all(at => highest <= plain_height(weights, smoothing, at) + 2e-9)
  }
}
