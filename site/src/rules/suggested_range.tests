// What the page finds in a harvest while the range is the suggested one.
import ./entry { read_weights }
import ./harvests { three_sizes, two_sizes_and_a_giant, two_tied_sizes }
import ./helpers { in_whole_grams, lasting_found }
import ./measure { Measure }
import ./peaks { Peak, Verdict, count_sizes }
import ./survey { Survey }
import ./weight { Weight }

// Each pair is a weight in grams, and how many potatoes have it.
fn tied(heaps: [(Int, Int)]) -> List<Weight> {
  heaps.flat_map(((grams, count)) => [Weight(100 * grams)].repeat(count))
}

fn counts(peaks: [Peak]) -> List<(Verdict, Int)> {
  peaks.map(peak => (peak.verdict, peak.potatoes))
}

fn Peak.is_named_within(self, percent: Int, of_grams: Int) -> Bool {
  (@name - 100 * of_grams).abs() <= percent * of_grams
}

test "three sizes that scatter in proportion are two by grams, and three by proportion" {
  weights = read_weights(three_sizes)
  expect counts(lasting_found(weights, :grams)) == [(:sturdy, 56), (:sturdy, 28)]
  found = lasting_found(weights, :proportion)
  expect counts(found) == [(Verdict.sturdy, 28); 3]
  for i, planted in [30, 100, 300] { expect found[i].is_named_within(15, planted) }
}

test "one giant doesn't blur two small sizes into one" {
  small = in_whole_grams([18, 19, 20, 21, 22, 38, 39, 40, 41, 42]).repeat(4)
  expect counts(lasting_found(small + [Weight(400000)]))
    == [(:sturdy, 20), (:sturdy, 20), (:stray, 1)]
}

test "by proportion, a giant is a stray beside two sizes" {
  found = lasting_found(read_weights(two_sizes_and_a_giant), :proportion)
  expect counts(found) == [(:sturdy, 24), (:sturdy, 24), (:stray, 1)]
  expect found[2].is_named_within(2, 1800)

  // The sliders by grams go by 10 g here.
  expect found[1].name == 18000
}

test "by proportion, a size is well named beside a giant, and alone" {
  light = lasting_found(in_whole_grams([1, 1, 1, 1, 1, 1, 4000]), :proportion)
  expect counts(light) == [(:sturdy, 6), (:stray, 1)] and light[0].is_named_within(2, 1)
  alone = lasting_found(in_whole_grams([150]).repeat(6), :proportion)
  expect counts(alone) == [(:sturdy, 6)] and alone[0].is_named_within(2, 150)
}

test "a giant doesn't blur two sizes into one, where the heavier is mostly ties" {
  weights = read_weights("{two_tied_sizes} {each(1800, 5000)}")
  expect counts(lasting_found(weights, each(Measure.grams, :proportion)))
    == [(:sturdy, 50), (:sturdy, 12), (:stray, 1)]
  survey = Survey(weights)
  expect survey.range_to(survey.suggested_depth).heaviest == 1000
}

test "a giant doesn't blur two sizes into one, where most potatoes are on one mark of the scales" {
  crop = tied([(25, 10), (50, 60), (75, 5), (175, 3), (200, 6), (225, 3)])
  weights = crop + in_whole_grams([each(1000, 1500, 5000)])
  expect counts(lasting_found(weights, each(Measure.grams, :proportion)))
    == [(:sturdy, 75), (:sturdy, 12), (:stray, 1)]
}

test "a giant doesn't blur two sizes into one, where each size has just one weight" {
  weights = tied([(100, 40), (200, 6), (1800, 1)])
  expect counts(lasting_found(weights, each(Measure.grams, :proportion)))
    == [(:sturdy, 40), (:sturdy, 6), (:stray, 1)]
}

test "a few bakers beside a tied size are still one size, with or without a giant" {
  crop = tied([(55, 40)]) + in_whole_grams([150, 165, 180, 195, 210, 225])
  expect counts(lasting_found(crop, :grams)) == [(:sturdy, 40), (:sturdy, 6)]
  expect counts(lasting_found(crop + [Weight(180000)], :grams))
    == [(:sturdy, 40), (:sturdy, 6), (:stray, 1)]
}

test "two neighboring marks on coarse scales aren't two sizes" {
  expect count_sizes(lasting_found([Weight(5000), 7500].repeat(10))) == 1
}

test "three marks on coarse scales are one size by either ruler" {
  weights = in_whole_grams([10, 20, 30]).repeat(10)
  expect counts(lasting_found(weights, each(Measure.grams, :proportion))) == [(:sturdy, 30)]
}

// This records a limit that README.md gives.
test "one weight that's off the scales' marks undoes the guess of their step" {
  marks = tied([(75, 30), (100, 60), (125, 30)])
  expect counts(lasting_found(marks, :grams)) == [(:sturdy, 120)]
  expect counts(lasting_found(marks + [Weight(11000)], :grams))
    == [(:sturdy, 30), (:sturdy, 61), (:sturdy, 30)]
}
