fn heaps(light: Int, heavy: Int) -> Survey {
  Survey([Weight(10100)].repeat(light) + [Weight(12100)].repeat(heavy) + [Weight(40100)])
}

fn verdicts(survey: Survey, smoothing: Int) -> List<Verdict> {
  depth =
    survey.curves.find_where(curve => curve.smoothing == smoothing) else panic("no such level")
  survey.judge_peaks(depth).map(peak => peak.verdict)
}

test "equal heaps 20 g apart are two peaks until the range reaches 10 g" {
  survey = heaps(8, 8)
  expect verdicts(survey, 900) == [:sturdy, :sturdy, :stray]
  expect verdicts(survey, 1000).count(verdict => verdict == :sturdy) == 1
  expect survey.roots.map(root => survey.lasts_until(root)).min() == 900
}

test "it takes five potatoes to make a size" {
  expect verdicts(heaps(4, 5), 500) == [:stray, :sturdy, :stray]
}

test "an empty harvest has no peaks" { expect Survey([]).judge_peaks(3).is_empty() }

test "potatoes that all weigh the same are one size at every depth" {
  survey = Survey([Weight(1)].repeat(6))
  for depth in 0..survey.curves.size {
    expect survey.judge_peaks(depth).map(peak => (peak.verdict, peak.potatoes)) == [(:sturdy, 6)]
  }
}

test "every peak at every level has a root, so every potato is under one" (weights: List<Weight>) {
  survey = Survey(weights)
  for depth, curve in survey.curves {
    lasting = survey.judge_peaks(depth).filter(peak => peak.verdict != :fleeting)
    expect lasting.map(peak => peak.weight) == curve.hills().map(hill => hill.peak)
    expect lasting.sum(peak => peak.potatoes) == weights.size
  }
}
