import ./weight { in_grams }

test "weights may be in a column, a row or a list" {
  expect read_weights("120\r\n85.5\t.25; 90 g, 101g,\n7.100") == [12000, 8550, 25, 9000, 10100, 710]
  expect read_weights("120,135,98") == [12000, 13500, 9800]
  expect read_weights("12.5,13") == [1250, 1300]
}

test "a comma that might be a decimal mark is refused" {
  word = each("85,5", "1,200", "85,5,")
  expect read_weights("60 {word}") fails Mistake.unclear_comma(_)
}

fn advice_on(text: Str) -> Text? {
  _ = read_weights(text) catch mistake { return mistake.advice() }
  none
}

test "decimal commas are refused in a word of any length, and the first pair is quoted" {
  text = each("120,85,5,90,5", "85,5,90,5,88,5,92,5,87,5,91,5", "85,5, 90,5", "120,85,,5")
  expect advice_on(text)
    == "“85,5” could be one weight or two. Use a point for decimals, or put a space after the comma."
  expect read_weights("12.5,85,5g,90") fails Mistake.unclear_comma("85,5g")
  expect read_weights("1,200, 85,5,90") fails Mistake.unclear_comma("1,200,")
}

test "a comma that can't be a decimal mark parts two weights" {
  expect read_weights("120, 135, 8") == [12000, 13500, 800]
  expect read_weights("120,12.5,8") == [12000, 1250, 800]
  expect read_weights("120,135g,8") == [12000, 13500, 800]
  expect read_weights("8,120,08,7.") == [800, 12000, 800, 700]
  expect read_weights("85,25,90,75") == [8500, 2500, 9000, 7500]
}

test "a space or a point is never taken to mark thousands" {
  expect read_weights("1 200") == [100, 20000] and read_weights("1.200") == [120]
}

const numbered_advice =
  "These lines look numbered. Take out the line numbers, and leave only the weights."

test "a numbered list is refused, whatever follows its numbers or ends its lines" {
  (gap, ending) = (each(". ", "\t", ";", ", ", ",", "\u{a0}"), each("\n", "\r\n", "\r"))
  weights = [148, 152, 139, 161, 150, 144, 156, 149]
  lines = List.filled_by(8, i => "{i + 1}{gap}{weights[i]}")
  expect advice_on(lines.join(ending)) == numbered_advice
}

test "the numbering may begin partway down, and have blank lines in it" {
  blank = each("", " \t", "\n", ",", ";")
  expect advice_on("90 95\n1 148\n{blank}\n2 152\n3 139") == numbered_advice
  expect advice_on("1 90\n2 95\n1 148\n{blank}\n2 152\n3 139") == numbered_advice
}

test "numbering is named before any other mistake" {
  other = each("Row Weight", "85,5", "0", "1.234", "5 ".repeat(1001))
  expect advice_on("{other}\n1 148\n2 big\n3 139") == numbered_advice
}

test "potatoes may weigh 1 g, 2 g and 3 g" {
  expect read_weights(each("1\n2\n3\n148", "1 2 3 148", "1 g\n2 g\n3 g\n148 g"))
    == [100, 200, 300, 14800]
  expect read_weights("1 148\n2 152") == [100, 14800, 200, 15200]
}

test "numbering is read as weights, unless three lines in a row begin with 1, 2 and 3" {
  text = each(
    "2 148\n3 152\n4 139",
    "3 148\n2 152\n1 139",
    "01 148\n02 152\n03 139",
    "1.0 148\n2.0 152\n3.0 139",
    "1g 148\n2g 152\n3g 139",
    "148 1\n152 2\n139 3",
    "1 148 2 152 3 139",
    "1 148\n2 152\n139\n3",
  )
  expect read_weights(text).size == 6
  expect read_weights("1 148\n2 152\n90\n3 139").size == 7
}

test "whatever isn't a weight is refused" {
  word = each("big", "-4", "1e3", "1.2.3", ".", "4oz", "1.5kg", "é")
  expect read_weights("60 {word} 70") fails Mistake.not_a_number(_)
}

test "a weight isn't rounded onto a boundary" {
  expect read_weights("99.999") fails Mistake.too_fine("99.999")
}

test "a list has 1 to 1,000 weights, of 0.01 g to 5,000 g" {
  expect read_weights("0.01 5000") == [1, 500000]
  expect read_weights(each("0", "5000.01", "99999999999999999999")) fails Mistake.out_of_range(_)
  expect read_weights(" , \n") fails Mistake.no_weights
  expect read_weights("5 ".repeat(1000)).size == 1000
  expect read_weights("5 ".repeat(1001)) fails Mistake.too_many
}

test "any weight reads back as it's shown" (first: Weight, second: Weight) {
  expect read_weights("{grams(first)}, {in_grams(second)}") == [first, second]
}

test "a list reads back whole, however its weights are written and parted" (
  typed: List<(Weight, u8, u8)>,
) {
  var text = "7 "
  for (weight, style, gap) in typed.first_items(999) {
    (whole, decimals) = (weight / 100, (weight % 100).zero_pad(2))
    text.add([in_grams(weight), grams(weight), "00{whole}.{decimals}00g"][style % 3])
    text.add([" ", "\r\n", "\t", ";", ", ", " ,; "][gap % 6])
  }

  expect read_weights(text)[1..] == typed.first_items(999).map(potato => potato.0)
}
