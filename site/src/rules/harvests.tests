// Harvests that the tests of several files share, as they'd be typed.

// Six potatoes around 100 g and six around 200 g. By grams, the ruler runs from 78 g to 222 g.
pub const two_sizes = "90 95 100 100 105 110 190 195 200 200 205 210"

// There are 28 each around 30 g, 100 g and 300 g, and they scatter in proportion.
pub const three_sizes: Text =
  "24 27 29 30 31 33 37 81 91 97 101 104 111 123 243 272 291 302 313 334 368 ".repeat(4)

// There are 24 each around 80 g and 180 g, and one of 1,800 g.
pub const two_sizes_and_a_giant: Text =
  "{"68 74 79 81 86 93 154 168 177 183 192 209 ".repeat(4)} 1800"

// There are 50 around 100 g, and 12 around 200 g that are mostly ties.
pub const two_tied_sizes: Text =
  "{"90 95 100 105 110 ".repeat(10)} 190 190 {"200 ".repeat(8)} 210 210"
