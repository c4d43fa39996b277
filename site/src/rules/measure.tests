import ./weight { heaviest_potato }

fn length(from: Int, to: Int) -> Int {
  Measure.proportion.place_of(to) - Measure.proportion.place_of(from)
}

test "by proportion, 20 g to 40 g is as long as 200 g to 400 g" {
  // The natural logarithm of 2 is 0.69314718, and each end is rounded to a place.
  weight = each(1, 2000, 20000, 250000)
  expect length(weight, 2 * weight) is 6931471 | 6931472
}

test "20% is the length from 100 g to 120 g" {
  expect Measure.proportion.length_of(2000) == length(10000, 12000)
  expect Measure.proportion.amount_of(length(10000, 12000)) == 2000
  expect [10, 2000, 2250].map(it => Measure.proportion.amount_text(it)) == ["0.1%", "20%", "22.5%"]
}

// The prover can't follow a logarithm, but there are few enough weights to try them all.
test "every weight has a place of its own, in order, and can be read back from it" {
  set_time_limit(120s)
  for weight in 1..=heaviest_potato {
    expect length(weight, weight + 1) > 0
    expect Measure.proportion.weight_at(Measure.proportion.place_of(weight)) == weight
  }
}
