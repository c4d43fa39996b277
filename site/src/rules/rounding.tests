test "a weight that's halfway between two steps is rounded to the heavier" {
  expect round_to(8449, 100) == 8400 and round_to(8450, 100) == 8500
}

test roundest_between {
  11288, 18712 => 15000
  13100, 47500 => 30000
  14120, 14490 => 14300
  14117, 14119 => 14118
  14117, 14117 => 14117
}

expect [0, 1, 3, 20, 21, 501].map(round_number_from) == [1, 1, 5, 20, 50, 1000]
