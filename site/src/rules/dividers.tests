import ./entry { read_weights }
import ./harvests { three_sizes, two_sizes, two_sizes_and_a_giant, two_tied_sizes }
import ./helpers { depth_of, lasting_found, peaks_found }
import ./measure { Measure }

// `range` is where the range ends, in hundredths of a gram or a percent, if it's been moved.
fn divided(typed: Str, measure: Measure, range: Int? = none) -> List<Int> {
  survey = Survey(read_weights(typed), measure)
  depth = if range is some(amount) { depth_of(survey, amount) } else { survey.suggested_depth }
  divide(survey, depth).weights
}

test "two sizes have one dividing weight, by either ruler" {
  expect divided(two_sizes, :grams) == [15000]
  expect divided(two_sizes, :proportion) is [14000 | 14100]
}

test "the dividing weights follow the ruler and the range" {
  expect divided(three_sizes, :grams) is [20100 | 20200]
  expect divided(three_sizes, :grams, range: 2000) is [6500 | 6600, 18300 | 18400 | 18500]
  expect divided(three_sizes, :proportion) is [5400 | 5500, 17400 | 17500]
}

test "a stray beyond the sizes adds no dividing weight" {
  expect divided(two_sizes_and_a_giant, :grams) is [12000 | 13000]
  expect divided(two_sizes_and_a_giant, :proportion) is [11000 | 12000]
  expect divided("2 {two_sizes_and_a_giant}", :proportion) is [11000 | 12000]
  expect divided("{"150 ".repeat(6)} 1800", :proportion).is_empty()
}

test "a stray between two sizes has a dividing weight on each side" {
  typed = "{"90 95 100 100 105 110 490 495 500 500 505 510 ".repeat(8)} 300"
  expect divided(typed, :grams, range: 4000) is [23800 | 23900, 36100 | 36200]
}

test "three dips are given, but not four, and not none" {
  four = "100 200 300 400 ".repeat(10)
  expect divided(four, :grams, range: 2000) == [15000, 25000, 35000]
  expect divided("{four}{"500 ".repeat(10)}", :grams, range: 2000).is_empty()
  expect divided(each("150 150 150 150 150 150", "150"), each(Measure.grams, :proportion))
    .is_empty()
}

test "the dips beside strays count toward the limit of three" {
  sizes = "100 500 ".repeat(10)
  expect divided("{sizes} 200 300", :grams, range: 1000).size == 3
  expect divided("{sizes} 200 300 400", :grams, range: 1000).is_empty()
}

test "light sizes are divided in tenths of a gram" {
  expect divided("1.8 1.9 2 2 2.1 2.2 5.8 5.9 6 6 6.1 6.2", :grams) == [400]
}

// Beside the giant, names and figures begin from a step of 10 g.
fn beside_a_giant(pair: Str) -> List<Int> { divided("{"{pair} ".repeat(10)} 800", :grams) }

test "a figure is made finer only if no rounder one will do" {
  expect beside_a_giant("116 124") == [12000]

  // Neither 110 g nor 120 g is in the dip.
  expect beside_a_giant("112 118") == [11500]

  // 120 g is in the dip, but nearer to a peak than to the bottom.
  expect divided("{"119 124.6 ".repeat(10)} 800", :grams, range: 200) == [12200]
}

fn names_beside_a_giant(pair: Str) -> List<Int> {
  peaks_found(read_weights("{"{pair} ".repeat(10)} 800")).map(peak => peak.name)
}

test "a figure is made finer to be between the sizes' names" {
  pair = each("106 116.4", "105.4 115.2")
  expect beside_a_giant(pair) == [11100] and names_beside_a_giant(pair) == [11000, 12000, 80000]
}

test "a name that's rounded past the dip's bottom is made finer, and no other is" {
  expect beside_a_giant("99.2 104.6") == [10200]
  expect names_beside_a_giant("99.2 104.6") == [9900, 10500, 80000]
}

test "a figure that the bags have moved isn't made finer for a name's sake" {
  // The heavier size is called 100 g at first, but 99 g would take three from the lighter.
  expect divided("{"92 94 94 96 99 103 104 106 ".repeat(3)} 800", :grams) == [10000]
}

test "a flat dip that's full of potatoes is divided where the counts are, and not in its middle" {
  even = List.filled_by(201, i => "{100 + i}").join(" ")
  survey = Survey(read_weights("{even} {"100 300 ".repeat(20)}"))
  depth = depth_of(survey, 500)

  // The heap at 100 g fades to a billionth of a bell 6.9 standard deviations out, at 134.4 g.
  expect survey.judge_peaks(depth, dividers: []).map(peak => peak.potatoes) == [55, 186]
  expect divide(survey, depth).weights == [13500]
}

test "a flat bottom is divided at the roundest weight on it" {
  expect divided("103 511 ".repeat(5), :grams, range: 500) == [30000]
}

test "there's no line if a dip has no whole hundredth of a gram in it" {
  expect divided("1 1.02 ".repeat(5), :proportion, range: 20) == [101]
  expect divided("1 1.01 ".repeat(5), :proportion, range: 20).is_empty()
  expect divided("1 1.01 1.1 ".repeat(5), :proportion, range: 20).is_empty()
}

test "a size that's placed below 0 g beside a giant is still divided from the next" {
  expect divided("0.01 5000 ".repeat(6), :grams) == [250000]
}

fn counted(typed: Str, measure: Measure) -> List<Int> {
  lasting_found(read_weights(typed), measure).map(peak => peak.potatoes)
}

test "a figure isn't the weight of a potato that counts toward the lighter size" {
  typed = "62 67 83 91 104 110 126 148 163 172 174 183 190 195"
  expect counted(typed, :grams) == [7, 7] and divided(typed, :grams) == [12700]
}

test "a figure may be the weight of a potato that counts toward the heavier size" {
  typed = "59 79 86 89 94 105 106 134 152 154 162 180 184 189"
  expect counted(typed, :grams) == [7, 7] and divided(typed, :grams) == [13400]
}

test "a figure isn't rounded past a potato" {
  typed = "57 65 77 88 93 108 123 151 153 153 166 168 169 194 900"
  expect counted(typed, :grams) == [5, 9, 1] and divided(typed, :grams) == [10500]
}

test "a giant doesn't move the figure out of a clear gap" {
  crop = List.filled_by(17, i => "{96 + i} {117 + i} ").join("").repeat(3)
  measure = each(Measure.grams, :proportion)
  expect counted("{crop} 800", measure) == [51, 51, 1]
  expect divided("{crop} 800", measure) is [11400 | 11500]
}

test "two sizes that are full of ties have one dividing weight beside a giant" {
  typed = "{two_tied_sizes} {each(1800, 5000)}"
  expect divided(typed, each(Measure.grams, :proportion)) is [11001..=19000]
}
