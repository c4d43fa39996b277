import random
import ./helpers { depth_of, in_whole_grams }

fn heaps(light: Int, heavy: Int) -> Survey {
  Survey([Weight(10100)].repeat(light) + [Weight(12100)].repeat(heavy) + [Weight(40100)])
}

fn verdicts(survey: Survey, smoothing: Int) -> List<Verdict> {
  survey.judge_peaks(depth_of(survey, smoothing), dividers: []).map(peak => peak.verdict)
}

test "equal heaps 20 g apart are two peaks until the range reaches 10 g" {
  survey = heaps(8, 8)
  expect verdicts(survey, 900) == [:sturdy, :sturdy, :stray]
  expect verdicts(survey, 1000).count(verdict => verdict == :sturdy) == 1
  expect survey.roots.map(root => survey.lasts_until(root)).min() == 900
}

test "by proportion, heaps at 100 g and 144 g are two peaks until the range reaches 20%" {
  // They're two lengths of 20% apart, and two equal bells merge at half the gap.
  survey = Survey(in_whole_grams([100, 144]).repeat(8) + [Weight(400000)], :proportion)
  first_to_go = survey.roots.map(root => survey.lasts_until(root)).min()
  expect first_to_go == Measure.proportion.length_of(1800)
}

test "it takes five potatoes to make a size" {
  expect verdicts(heaps(4, 5), 500) == [:stray, :sturdy, :stray]
}

test "a peak's weight and count are those at the end of the range, or at its root's tip" {
  survey = heaps(8, 8)
  depth = depth_of(survey, 2000)
  shown = survey.judge_peaks(depth, dividers: []).map(peak => (peak.name, peak.potatoes))

  // At 9 g, which is their last level apart, each heap's peak has moved 3 g toward the other.
  expect shown == [(10400, 8), (11100, 16), (40100, 1)]
}

test "two close peaks have finer names only while both last" {
  survey = Survey([Weight(11600), 12400].repeat(10) + [Weight(80000)])
  expect survey.judge_peaks(1, dividers: []).map(peak => peak.name) == [11600, 12400, 80000]
  expect survey.judge_peaks(25, dividers: []).map(peak => peak.name) == [12000, 12000, 80000]
  expect survey.judge_peaks(25, dividers: []).count(peak => peak.verdict == :fleeting) == 1
}

test "a peak that's found below 0 g beside a giant is named 0.01 g" {
  survey = Survey([Weight(1)].repeat(6) + [Weight(500000)])
  depth = depth_of(survey, 120000)
  lightest = survey.judge_peaks(depth, dividers: [])[0]
  expect lightest.weight < 0 and lightest.name == 1
}

// The claims leave out two peaks that are both at 0.01 g or below, which no curve should have.
test "even the lightest peaks have names of their own" (light: List<u8>, heavy: Weight) {
  set_time_limit(120s)
  survey = Survey(light.map(it => Weight(Int(it) + 1)) + [Weight(1), heavy])
  for depth in 0..survey.curves.size {
    peaks = survey.judge_peaks(depth, dividers: [])
    names = peaks.filter(peak => peak.verdict != :fleeting).map(peak => peak.name)
    expect Set.of(names).size == names.size and peaks.all(peak => peak.name > 0)
  }
}

test "an empty harvest has no peaks" { expect Survey([]).judge_peaks(3, dividers: []).is_empty() }

test "potatoes that all weigh the same are one size at every depth" {
  survey = Survey([Weight(1)].repeat(6))
  for depth in 0..survey.curves.size {
    expect survey.judge_peaks(depth, dividers: []).map(peak => (peak.verdict, peak.potatoes))
      == [(:sturdy, 6)]
  }
}

fn expect_a_root_for_every_peak(weights: [Weight], measure: Measure = :grams) {
  survey = Survey(weights, measure)
  for depth, curve in survey.curves {
    lasting = survey.judge_peaks(depth, dividers: []).filter(peak => peak.verdict != :fleeting)
    expect lasting.map(peak => peak.hill.peak) == curve.hills().map(hill => hill.peak)
    expect lasting.sum(peak => peak.potatoes) == weights.size
  }
}

test "every peak at every level has a root, so every potato is under one" (weights: List<Weight>) {
  expect_a_root_for_every_peak(weights)
}

// On a curve that's nearly flat, the peaks move a long way from one level to the next.
test "no peak loses its root when the weights are about evenly spaced" (count: u8, luck: Int) {
  var rng = random.new(luck)
  gap = rng.between(300, 1900)
  expect_a_root_for_every_peak(List.filled_by(count, i => Weight(5000 + i * gap + rng.below(100))))
}

test "a peak that slides most of the way to its neighbor keeps its root" {
  // From 18 g to 20 g of smoothing, the peak at 86 g moves to 101 g, toward the one at 114 g.
  weights = [Weight(5000), 6800, 8600, 10500, 12300, 14200, 16000, 17800].repeat(2)
  expect verdicts(Survey(weights), 2000).count(verdict => verdict == :sturdy) == 2
  expect_a_root_for_every_peak(weights)
}

test "when three peaks become two, both keep a root, though the middle one was nearest to both" {
  expect_a_root_for_every_peak([
    5000, 5300, 5700, 6000, 6400, 6800, 7100, 7500, 7900, 8200, 8600, 8900,
  ])
}

test "rounding makes no new peaks on a flat top" {
  expect_a_root_for_every_peak(List.filled_by(26, i => Weight(5000 + i * 403)))
}

test "by proportion, every peak at every level has a root" (weights: List<Weight>) {
  set_time_limit(120s)
  expect_a_root_for_every_peak(weights, :proportion)
}

// These crowd together at the heavy end of the ruler, and make one long gentle slope.
test "by proportion, no peak of evenly spaced weights loses its root" (count: u8, luck: Int) {
  set_time_limit(120s)
  var rng = random.new(luck)
  (first, gap) = (rng.between(1, 9000), rng.between(1, 1900))
  weights = List.filled_by(count % 64, i => Weight(first + i * gap))
  expect_a_root_for_every_peak(weights, :proportion)
}

// This works the bells out afresh from the weights, and from the percent that she reads.
fn plain_height(weights: [Weight], percent: F64, at_weight: F64) -> F64 {
  weights.sum(weight => {
    (-0.5 * ((F64(weight) / at_weight).ln() / (1.0 + percent / 100.0).ln()).powi(2)).exp()
  })
}

test "by proportion, a lasting peak is a top of the plain curve at the stated percent" (
  weights: List<Weight>,
  level: u8,
) {
  survey = Survey(weights, :proportion)
  depth = Int(level) % survey.curves.size
  percent = F64(Measure.proportion.amount_of(survey.range_to(depth).heaviest)) / 100.0
  for peak in survey.judge_peaks(depth, dividers: []).filter(peak => peak.verdict != :fleeting) {
    heights = [-1, 0, 1].map(side => {
      place = peak.hill.peak + side * survey.curves[depth].step
      plain_height(weights, percent, 10000.0 * (F64(place) / 1e7).exp())
    })

    // Rounding each potato to a place moves its bell by up to a few millionths.
    expect heights[1] >= max(heights[0], heights[2]) - 1e-5 * heights[1]
  }
}
