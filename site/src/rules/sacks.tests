import ./helpers { lasting_found, peaks_found }
import ./measure { Measure }
import ./peaks { Peak, sizes_among }
import ./survey { Survey }

fn sizes_found(harvest: Harvest, measure: Measure = :grams) -> List<Peak> {
  sizes_among(peaks_found(harvest.weights, measure))
}

test "the sturdy peaks of each sample are the varieties that were planted" {
  harvest = each(Sack.back_bed, :long_row, :allotment, :prize_patch).harvest(0)
  planted = harvest.varieties.filter(planted => planted.count > 1)
  found = sizes_found(harvest)
  expect found.size == planted.size
  for i, size in found {
    expect (size.weight - planted[i].typical * gram).abs() <= 12 * gram
  }
}

// Fewer than ten potatoes can't be taken for two sizes.
test "a size of ten or more has no more peaks beside a far one than it has alone" {
  set_time_limit(120s)
  for luck in 0..60 {
    var rng = random.new(luck)
    (few, many) = (rng.between(10, 60), rng.between(60, 200))
    (light_count, heavy_count) = if luck % 2 == 0 { (few, many) } else { (many, few) }
    light = dig([variety(:red, light_count, 150, rng.between(3, 40))], luck).weights
    heavy = dig([variety(:gold, heavy_count, 850, rng.between(3, 40))], luck + 1).weights
    together = lasting_found(light + heavy)
    expect 1 <= together.count(peak => peak.weight < 500 * gram) <= lasting_found(light).size
    expect 1 <= together.count(peak => peak.weight >= 500 * gram) <= lasting_found(heavy).size
  }
}

// This records a weakness that README.md gives figures for. The heavy variety is so wide that the
// suggested smoothing blurs the two light ones together.
test "sizes of very different widths pass for two, until the range is shortened" {
  set_time_limit(120s)
  planted = [variety(:purple, 40, 30, 6), variety(:gold, 40, 100, 20), variety(:red, 40, 300, 60)]
  var can_be_seen = 0
  for luck in 0..100 {
    found = Survey(dig(planted, luck).weights)
    sizes = List.filled_by(found.suggested_depth + 1, depth => {
      sizes_among(found.judge_peaks(depth, dividers: []))
    })

    expect sizes[found.suggested_depth].size == 2
    if sizes[1..].any(peaks => has_a_hill_each(planted, peaks)) { can_be_seen += 1 }
  }

  expect can_be_seen >= 80
}

fn has_a_hill_each(planted: [Variety], peaks: [Peak]) -> Bool {
  peaks.size == planted.size
    and peaks.all(peak => planted.count(it => peak.hill.holds(it.typical * gram)) == 1)
}

test "no peak of a mystery sack loses its root on the way down" {
  set_time_limit(120s)
  measure = each(Measure.grams, :proportion)
  for luck in 0..100 {
    found = Survey(Sack.mystery.harvest(luck).weights, measure)
    for level, curve in found.curves {
      expect found.roots.filter_map(root => root.path.get(level)) == curve.hills()
    }
  }
}

test "Mixed bed is two sizes by grams, and by proportion the three that were planted" {
  harvest = Sack.mixed_bed.harvest(0)
  expect harvest.varieties.map(it => (it.count, it.typical, it.scatter))
    == [(40, 30, 6), (40, 100, 20), (40, 300, 60)]
  expect sizes_found(harvest).size == 2
  found = sizes_found(harvest, :proportion)
  expect found.size == 3
  for i, planted in harvest.varieties {
    expect 10 * (found[i].weight - planted.typical * gram).abs() <= planted.typical * gram
  }
}

// How many of 100 harvests are called too few sizes, as many as were planted, and too many.
fn score(measure: Measure, harvest_for: fn(Int) -> Harvest) -> (Int, Int, Int) {
  errors = List.filled_by(100, luck => {
    harvest = harvest_for(luck)
    sizes_found(harvest, measure).size - harvest.varieties.size
  })

  (errors.count(it => it < 0), errors.count(it => it == 0), errors.count(it => it > 0))
}

// The rest of these tests are the rows of README.md's table.
test "each ruler's score on mystery sacks" {
  set_time_limit(120s)
  expect score(:grams, luck => Sack.mystery.harvest(luck)) == (8, 92, 0)
  expect score(:proportion, luck => Sack.mystery.harvest(luck)) == (27, 71, 2)
}

test "each ruler's score on many small potatoes and a few large" {
  set_time_limit(120s)
  planted = [variety(:red, 160, 60, 12), variety(:gold, 40, 250, 40)]
  expect score(:grams, luck => dig(planted, luck)) == (0, 89, 11)
  expect score(:proportion, luck => dig(planted, luck)) == (0, 99, 1)
}

test "each ruler's score on beds like Mixed bed, where proportion needs at least 85" {
  set_time_limit(120s)
  expect score(:grams, luck => dig(mixed_varieties, luck)) == (100, 0, 0)
  expect score(:proportion, luck => dig(mixed_varieties, luck)) == (0, 100, 0)
}

test "each ruler's score on beds like the Allotment" {
  set_time_limit(120s)
  planted = Sack.allotment.harvest(0).varieties
  expect score(:grams, luck => dig(planted, luck)) == (0, 100, 0)
  expect score(:proportion, luck => dig(planted, luck)) == (68, 32, 0)
}
