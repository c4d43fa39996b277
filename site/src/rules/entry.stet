// Reads the weights that a person has typed or pasted.
import ./weight { Weight, gram, grams, heaviest_potato }

// More than this would be too small to see on the belt.
pub const most_potatoes = 1000

pub type Mistake =
  | no_weights
  | too_many
  | not_a_number(word: Text)
  | unclear_comma(word: Text)
  | too_fine(word: Text)
  | out_of_range(word: Text)

pub fn Mistake.advice(self) -> Text {
  match self {
    :no_weights => "Type or paste at least one weight."
    :too_many => "The belt holds up to {most_potatoes} potatoes."
    :not_a_number(word) => "“{word}” isn't a weight in grams."
    :unclear_comma(word) => "“{word}” could be one weight or two. Use a point for decimals, or put a space after the comma."
    :too_fine(word) => "“{word}” has more than two decimals. Please round it."
    :out_of_range(word) => "“{word}” has to be more than 0 g, and at most {grams(heaviest_potato)}."
  }
}

// Nothing is skipped or rounded, since either could change a pile without anyone noticing.
pub fn read_weights(text: Str) -> List<Weight> fails Mistake {
  claim if succeeds { 1 <= result.size <= most_potatoes }

  var weights = List<Weight>()
  spaced = text.replace(";", " ").replace("\u{a0}", " ")
  for word in spaced.words() {
    parts = word.split(',').list().filter(part => not part.is_empty() and part != "g")
    if parts.size == 2 and is_digits(parts[0]) { fail Mistake.unclear_comma(word) }
    for part in parts { weights.push(read_weight(part)) }
  }

  if weights.is_empty() { fail Mistake.no_weights }
  if weights.size > most_potatoes { fail Mistake.too_many }
  weights
}

fn read_weight(word: Str) -> Weight fails Mistake {
  (whole, after_point) = (word.strip_suffix("g") else word).cut('.')
  decimals = after_point else ""
  if not is_digits("{whole}{decimals}") { fail Mistake.not_a_number(word) }
  padded = decimals.pad_end(2, fill: '0')
  if padded.bytes[2..].any(digit => digit != '0') { fail Mistake.too_fine(word) }
  hundredths = "{whole}{padded.first_bytes(2)}".to_int() else fail Mistake.out_of_range(word)
  Weight.of(hundredths) else fail Mistake.out_of_range(word)
}

fn is_digits(text: Str) -> Bool {
  not text.is_empty() and text.bytes.all(byte => byte.is_digit())
}
