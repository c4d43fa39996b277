// Weights are whole hundredths of a gram, so that "exactly on a boundary" never depends on how a
// fraction was rounded.

pub const gram = 100

// The heaviest potato on record weighed just under five kilograms.
pub const heaviest_potato = 5000 * gram

pub type Weight = Int where 1 <= it <= heaviest_potato

// Writes hundredths of a gram as a number of grams, with no more decimals than it needs.
pub fn in_grams(amount: Int) -> Text {
  require amount >= 0

  (whole, part) = (amount / gram, amount % gram)
  if part == 0 { return "{whole}" }
  if part % 10 == 0 { "{whole}.{part / 10}" } else { "{whole}.{part.zero_pad(2)}" }
}

// The space is one at which a line won't break.
pub fn grams(amount: Int) -> Text { "{in_grams(amount)}\u{a0}g" }

expect [0, 5, 50, 12000, 12050, 12005].map(in_grams)
  == ["0", "0.05", "0.5", "120", "120.5", "120.05"]
