import ./weight { in_grams }

test "weights may be in a column, a row or a list" {
  expect read_weights("120\r\n85.5\t.25; 90 g, 101g,\n7.100") == [12000, 8550, 25, 9000, 10100, 710]
  expect read_weights("120,135,98") == [12000, 13500, 9800]
  expect read_weights("12.5,13") == [1250, 1300]
}

test "a comma that might be a decimal mark is refused" {
  word = each("85,5", "1,200", "85,5,")
  expect read_weights("60 {word}") fails Mistake.unclear_comma(_)
}

test "whatever isn't a weight is refused" {
  word = each("big", "-4", "1e3", "1.2.3", ".", "4oz", "1.5kg", "é")
  expect read_weights("60 {word} 70") fails Mistake.not_a_number(_)
}

test "a weight isn't rounded onto a boundary" {
  expect read_weights("99.999") fails Mistake.too_fine("99.999")
}

test "the limits" {
  expect read_weights("0.01 5000") == [1, 500000]
  expect read_weights(each("0", "5000.01", "99999999999999999999")) fails Mistake.out_of_range(_)
  expect read_weights(" , \n") fails Mistake.no_weights
  expect read_weights("5 ".repeat(1000)).size == 1000
  expect read_weights("5 ".repeat(1001)) fails Mistake.too_many
}

test "any weight reads back as it's shown" (first: Weight, second: Weight) {
  expect read_weights("{grams(first)}, {in_grams(second)}") == [first, second]
}

test "a list reads back whole, however its weights are written and parted" (
  typed: List<(Weight, u8, u8)>,
) {
  var text = "7 "
  for (weight, style, gap) in typed.first_items(999) {
    (whole, decimals) = (weight / 100, (weight % 100).zero_pad(2))
    text.add([in_grams(weight), grams(weight), "00{whole}.{decimals}00g"][style % 3])
    text.add([" ", "\r\n", "\t", ";", ", ", " ,; "][gap % 6])
  }

  expect read_weights(text)[1..] == typed.first_items(999).map(potato => potato.0)
}
