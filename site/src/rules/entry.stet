// Reads the weights that a person has typed or pasted.
import ./weight { Weight, gram, grams, heaviest_potato }

// More than this would be too small to see on the belt.
pub const most_potatoes = 1000

pub type Mistake =
  | numbered
  | no_weights
  | too_many
  | not_a_number(word: Text)
  | unclear_comma(word: Text)
  | too_fine(word: Text)
  | out_of_range(word: Text)

pub fn Mistake.advice(self) -> Text {
  match self {
    :numbered => "These lines look numbered. Take out the line numbers, and leave only the weights."
    :no_weights => "Type or paste at least one weight."
    :too_many => "The belt holds up to {most_potatoes} potatoes."
    :not_a_number(word) => "“{word}” isn't a weight in grams."
    :unclear_comma(word) => "“{word}” could be one weight or two. Use a point for decimals, or put a space after the comma."
    :too_fine(word) => "“{word}” has more than two decimals. Please round it."
    :out_of_range(word) => "“{word}” has to be more than 0 g, and at most {grams(heaviest_potato)}."
  }
}

spec fn with_plain_spaces(text: [u8]) -> List<u8> { text.replace(";", " ").replace("\u{a0}", " ") }

// Words are parted by spaces, new lines and semicolons.
spec fn words_in(text: [u8]) -> List<List<u8>> { with_plain_spaces(text).word_list() }

// All that's between a word's commas is an entry, apart from a "g" that stands alone.
spec fn entries_in(word: [u8]) -> List<List<u8>> {
  word.parts(',').filter(part => part.size > 0 and part != "g")
}

spec fn entries_on(line: [u8]) -> List<List<u8>> {
  line.word_list().flat_map(word => entries_in(word))
}

// The entries of each line that has any.
spec fn rows_in(text: [u8]) -> List<List<List<u8>>> {
  lines = with_plain_spaces(text).replace("\r", "\n").parts('\n')
  lines.map(line => entries_on(line)).filter(row => row.size > 0)
}

spec fn is_row_number(row: [List<u8>], number: [u8]) -> Bool {
  row.size >= 2 and (row[0] == number or row[0] == number + ".")
}

spec fn is_numbered(text: [u8]) -> Bool {
  opaque

  rows = rows_in(text)
  any third in 2..rows.size {
    is_row_number(rows[third - 2], "1")
      and is_row_number(rows[third - 1], "2")
      and is_row_number(rows[third], "3")
  }
}

spec fn is_whole(entry: [u8]) -> Bool {
  every byte in entry { '0' <= byte <= '9' }
}

spec fn is_one_digit(entry: [u8]) -> Bool {
  entry.size >= 1 and '0' <= entry[0] <= '9' and (entry.size == 1 or entry[1..] == "g")
}

// Such as 85,5 or 1,200, or the second comma of 120,85,5.
spec fn is_unclear(word: [u8]) -> Bool {
  entries = entries_in(word)
  (entries.size == 2 and is_whole(entries[0])) or any after in 1..entries.size {
    is_whole(entries[after - 1]) and is_one_digit(entries[after])
  }
}

spec fn digit_at(decimals: [u8], place: Size) -> Int {
  if place < decimals.size { digit_of(decimals[place]) } else { 0 }
}

// Exactly how many hundredths of a gram an entry says, if it says a whole number of them.
spec fn hundredths_in(entry: [u8]) -> Int? {
  opaque

  (whole, after_point) = (entry.strip_suffix("g") else entry).cut('.')
  decimals = after_point else []
  if whole.size + decimals.size == 0 { return none }
  if not every byte in whole + decimals { '0' <= byte <= '9' } { return none }
  if not every place in 2..decimals.size { decimals[place] == '0' } { return none }
  100 * value_of_digits(whole, 10) + 10 * digit_at(decimals, 0) + digit_at(decimals, 1)
}

// From 0.01 g to 5,000 g.
spec fn is_weight(entry: [u8]) -> Bool { 1 <= (hundredths_in(entry) else 0) <= 500_000 }

spec fn says(entries: [List<u8>], weights: [Weight]) -> Bool {
  entries.size == weights.size
    and every i, weight in weights { hundredths_in(entries[i]) == weight }
}

// Nothing is skipped or rounded, since either could change a pile without anyone noticing.
pub fn read_weights(text: Str) -> List<Weight> fails Mistake {
  spec entries = words_in(text).flat_map(word => entries_in(word))
  claim if succeeds { 1 <= result.size <= most_potatoes }

  // Each entry becomes one potato, in order, of exactly the weight that was typed.
  claim if succeeds { says(entries, result) }

  // No good list is refused, and no other is accepted.
  claim succeeds
    == (1 <= entries.size <= 1000
      and not is_numbered(text)
      and (every entry in entries { is_weight(entry) })
      and (every word in words_in(text) { not is_unclear(word) }))

  // A numbered list is called that, whatever else is wrong with it, and no other list is.
  claim (fails :numbered) == is_numbered(text)

  if looks_numbered(text) { fail Mistake.numbered }
  var weights = List<Weight>()
  spaced = replace_separators(text)
  for done, word in spaced.words().list() {
    invariant says(words_in(text)[..done].flat_map(earlier => entries_in(earlier)), weights)

    prove word == words_in(text)[done]
    prove every entry in entries_in(word) { entries.has(entry) }
    weights.append(read_word(word))
  }

  if weights.is_empty() { fail Mistake.no_weights }
  if weights.size > most_potatoes { fail Mistake.too_many }
  weights
}

fn looks_numbered(text: Str) -> Bool {
  claim result == is_numbered(text)

  rows = split_into_rows(text)
  for third in 2..rows.size {
    if has_number(rows[third - 2], "1")
        and has_number(rows[third - 1], "2")
        and has_number(rows[third], "3") {
      return true
    }
  }

  false
}

fn has_number(row: [Text], number: Str) -> Bool {
  row.size >= 2 and (row[0] == number or row[0] == "{number}.")
}

fn replace_separators(text: Str) -> Text { text.replace(";", " ").replace("\u{a0}", " ") }

// A file's lines may end with just a carriage return, and a spreadsheet's blank row has commas.
fn split_into_rows(text: Str) -> List<List<Text>> {
  claim result == rows_in(text)

  var rows = List<List<Text>>()
  lines = replace_separators(text).replace("\r", "\n")
  for done, line in lines.split('\n').list() {
    spec so_far = lines.parts('\n')[..done].map(earlier => entries_on(earlier))

    invariant rows == so_far.filter(row => row.size > 0)

    row = split_line(line)
    if not row.is_empty() { rows.push(row) }
  }

  rows
}

fn split_line(line: Str) -> List<Text> {
  claim result == entries_on(line)

  var entries = List<Text>()
  for word in line.words().list() {
    entries.append(split_at_commas(word).map(entry => Text(entry)))
  }

  entries
}

fn read_word(word: Str) -> List<Weight> fails Mistake {
  claim succeeds == (not is_unclear(word) and every entry in entries_in(word) { is_weight(entry) })
  claim if succeeds { says(entries_in(word), result) }

  parts = split_at_commas(word)
  for after in 1..parts.size {
    if is_digits(parts[after - 1]) and could_be_tenths(parts[after]) {
      fail Mistake.unclear_comma("{parts[after - 1]},{parts[after]}")
    }
  }

  if parts.size == 2 and is_digits(parts[0]) { fail Mistake.unclear_comma(word) }
  var weights = List<Weight>()
  for part in parts { weights.push(read_weight(part)) }
  weights
}

fn could_be_tenths(entry: Str) -> Bool {
  number = entry.strip_suffix("g") else entry
  number.size == 1 and is_digits(number)
}

fn split_at_commas(word: Str) -> List<Str> {
  claim result.size == entries_in(word).size
    and every i, part in result { part == entries_in(word)[i] }

  var parts = List<Str>()
  for done, part in word.split(',').list() {
    spec kept = word.parts(',')[..done].filter(earlier => earlier.size > 0 and earlier != "g")

    invariant parts.size == kept.size and every i in 0..parts.size { parts[i] == kept[i] }

    if not part.is_empty() and part != "g" { parts.push(part) }
  }

  parts
}

fn read_weight(word: Str) -> Weight fails Mistake {
  claim succeeds == is_weight(word)
  claim if succeeds { hundredths_in(word) == result }

  (whole, after_point) = (word.strip_suffix("g") else word).cut('.')
  decimals = after_point else ""
  if not is_digits("{whole}{decimals}") { fail Mistake.not_a_number(word) }
  padded = decimals.pad_end(2, fill: '0')
  if padded.bytes[2..].any(digit => digit != '0') { fail Mistake.too_fine(word) }
  hundredths = "{whole}{padded.first_bytes(2)}".to_int() else fail Mistake.out_of_range(word)
  Weight.of(hundredths) else fail Mistake.out_of_range(word)
}

fn is_digits(text: Str) -> Bool {
  not text.is_empty() and text.bytes.all(byte => byte.is_digit())
}
