import ./survey { Survey }

fn sturdy_weights(harvest: Harvest) -> List<Int> {
  found = Survey(harvest.weights)
  found.judge_peaks(found.suggested_depth)
    .filter(peak => peak.verdict == :sturdy)
    .map(peak => peak.weight)
}

test "the sturdy peaks of each sample are the varieties that were planted" {
  harvest = each(Sack.back_bed, :long_row, :allotment, :prize_patch).harvest(0)
  planted = harvest.varieties.filter(planted => planted.count > 1)
  found = sturdy_weights(harvest)
  expect found.size == planted.size
  for i, weight in found {
    expect (weight - planted[i].typical * gram).abs() <= 12 * gram
  }
}

test "the roots are right about most mystery sacks, and seldom see a size that isn't there" {
  set_time_limit(120s)
  var right = 0, too_many = 0
  for luck in 0..100 {
    harvest = Sack.mystery.harvest(luck)
    found = sturdy_weights(harvest).size
    if found == harvest.varieties.size { right += 1 }
    if found > harvest.varieties.size { too_many += 1 }
  }

  expect right >= 80 and too_many <= 3
}

test "no peak of a mystery sack loses its root on the way down" {
  set_time_limit(120s)
  for luck in 0..100 {
    found = Survey(Sack.mystery.harvest(luck).weights)
    for level, curve in found.curves {
      expect found.roots.filter_map(root => root.path.get(level)) == curve.hills()
    }
  }
}
