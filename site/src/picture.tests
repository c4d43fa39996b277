import test_tabs { BrowserTab, TestColor, css, wait }
import ./helpers {
  doublings, end_range_at, ground, open_page, two_heaps, weigh, x_by_proportion, x_of,
}
import ./rules/harvests { two_sizes, two_sizes_and_a_giant }

with test_tabs

const root_gold = TestColor { r: 255, g: 194, b: 51, a: 255 }

// The canvas is 880 by 680, and the deepest level is 26 pixels above its bottom.
test "one root goes all the way down" {
  tab = open_page()
  tab.press_in("Range of smoothing", "end")
  wait(9s)
  golden = List
    .filled_by(110, i => 8.0 * F64(i))
    .filter(x => tab.color_at(css("canvas"), x, 654.0) == root_gold)
  expect golden.size == 1 or (golden.size == 2 and golden[1] - golden[0] == 8.0)
}

test "washing shows the light potatoes red and the heavy ones gold" {
  tab = open_page()
  wait(9s)
  tab.click("Wash them to see what was planted")
  wait(1s)
  expect tab.texts(css(".washing li"))
    == ["72 red, grown to about 85 g", "58 gold, grown to about 180 g"]
  light = List.filled_by(8, i => tab.color_at(css("canvas"), 200.0 + 5.0 * F64(i), 380.0))
  heavy = List.filled_by(8, i => tab.color_at(css("canvas"), 640.0 + 5.0 * F64(i), 380.0))
  expect light.has(TestColor { r: 0xd2, g: 0x60, b: 0x4f, a: 255 })
  expect heavy.has(TestColor { r: 0xec, g: 0xc4, b: 0x60, a: 255 })
}

fn open_still_picture() -> BrowserTab {
  tab = open_page()
  tab.set_reduced_motion(true)
  weigh(tab, two_heaps)
  tab.type("Bin width", "1000")
  wait(1s)
  tab
}

fn color_at(tab: BrowserTab, x: F64, y: F64) -> TestColor { tab.color_at(css("canvas"), x, y) }

// Wood is dark and reddish, unlike the sky and the hills.
fn has_rim(tab: BrowserTab, grams: F64, height: F64) -> Bool {
  under = color_at(tab, x_of(grams), ground - height + 2.0)
  above = color_at(tab, x_of(grams), ground - height - 4.0)
  under.r > under.g and under.b < 120 and above.b > 130
}

test "each crate is as tall as its count, and moves with the slots" {
  // A bin is 73.3 pixels wide, and a potato takes up 880 square pixels, so each adds 12.
  tab = open_still_picture()
  expect has_rim(tab, 110.3, 48.0) and has_rim(tab, 190.3, 36.0)
  tab.type("Starting point", "500")
  wait(1s)
  expect has_rim(tab, 105.3, 60.0) and has_rim(tab, 185.3, 36.0)
}

test "a root is gold only while it reaches the end of the range" {
  tab = open_still_picture()
  expect color_at(tab, x_of(110.0), 440.0) == root_gold
    and color_at(tab, x_of(190.0), 440.0) == root_gold
  tab.press_in("Range of smoothing", "end")
  wait(1s)
  expect color_at(tab, x_of(110.0), 440.0) == root_gold
  expect color_at(tab, x_of(190.0), 440.0) == TestColor { r: 0xcd, g: 0xb7, b: 0x97, a: 255 }
}

test "the vine is on the piles' scale" {
  tab = open_still_picture()
  tab.type("Range of smoothing", "15")
  wait(1s)
  expect tab.texts(css(".range b")) == ["0.7 g to 4 g"]

  // At 110 g the bells add up to 5.03 ÷ (4 g × √2π), or 5.01 potatoes to a bin, which is 60 pixels.
  expect color_at(tab, x_of(110.0), ground - 60.0) == root_gold
}

test "only the humps with sturdy roots fly pennants" {
  // In 5 g bins the piles are 1, 1, 4, 0, 1 and then 1, 0, 3, 0, 1, and each potato adds 24 pixels.
  tab = open_still_picture()
  tab.type("Bin width", "500")
  wait(1s)
  humps = [(112.5, 4.0), (122.5, 1.0), (182.5, 1.0), (192.5, 3.0), (202.5, 1.0)]
  pennants =
    humps.map(hump => color_at(tab, x_of(hump.0) + 5.0, ground - 24.0 * hump.1 - 39.0) == root_gold)
  expect pennants == [true, false, false, true, false]
}

test "the dashed line is at the end of the range" {
  // The range takes in 32 of the 35 levels, which share the 240 pixels below 414.
  tab = open_still_picture()
  across = List.filled_by(8, i => color_at(tab, 440.0 + F64(i), 633.0))
  expect across.any(color => color.b > 200)
}

// A test can't read a canvas's text, but it can tell one digit from two.
test "the count over a pile of 10 is a digit wider than the one over a pile of 9" {
  set_time_limit(120s)
  tab = open_still_picture()
  weigh(tab, "{"100 ".repeat(9)}{"200 ".repeat(10)}")
  wait(1s)

  // The top potato stands 3 pixels over the rim, and the count is 9 above that.
  expect ink_width(tab, 202.5, 240.0 + 12.0) >= ink_width(tab, 102.5, 216.0 + 12.0) + 4
}

fn ink_width(tab: BrowserTab, grams: F64, height: F64) -> Int {
  is_ink =
    List.filled_by(21, i => color_at(tab, x_of(grams) + F64(i - 10), ground - height).g < 150)
  (is_ink.find_last(true) else panic("no ink")) - (is_ink.find(true) else panic("no ink"))
}

test "the label on a root under 1 g has decimals, and so is wider than one near 30 g" {
  set_time_limit(120s)
  tab = open_still_picture()
  expect end_of_label(tab, "0.35") >= end_of_label(tab, "30") + 6
}

// Beside a 700 g potato, a light size's root is 73 pixels along, whatever it weighs.
fn end_of_label(tab: BrowserTab, weight: Str) -> Int {
  weigh(tab, "{"{weight} ".repeat(5)} 700")
  tab.type("Range of smoothing", "1")
  wait(1s)
  is_gold = List.filled_by(24, i => color_at(tab, 84.0 + F64(i), 442.0) == root_gold)
  is_gold.find_last(true) else panic("no label")
}

test "switching to proportion moves the crates, roots, vine and pennants to that ruler" {
  set_time_limit(120s)
  tab = open_still_picture()
  weigh(tab, doublings)
  tab.click("By proportion")
  tab.type("Bin width", "10000")
  wait(1s)

  // A bin is 146.7 pixels wide, so each potato adds 6. The piles are 1, 7, 0, 1, 4 and 1.
  (light, heavy) = (x_by_proportion(40.0), x_by_proportion(200.0))
  rim = color_at(tab, x_by_proportion(25.0), ground - 38.0)
  expect rim.r > rim.g and rim.b < 120
  expect color_at(tab, x_by_proportion(25.0), ground - 48.0).b > 130
  expect color_at(tab, light, 500.0) == root_gold and color_at(tab, heavy, 500.0) == root_gold
  for (middle, count) in [(35.36, 7.0), (282.8, 4.0)] {
    above = List.filled_by(8, i => ground - 6.0 * count - 34.0 - 3.0 * F64(i))
    expect above.any(y => color_at(tab, x_by_proportion(middle) + 5.0, y) == root_gold)
  }

  // At 10%, the bells at 40 g add up to 6.08 ÷ (ln 1.1 × √2π), or 17.6 potatoes to a doubling.
  tab.type("Range of smoothing", "12")
  wait(1s)
  expect tab.texts(css(".range b")) == ["2.5% to 10%"]
  expect color_at(tab, light, ground - 6.0 * 17.6) == root_gold
}

test "by proportion, a giant leaves room for the labels of two light sizes" {
  set_time_limit(120s)
  tab = open_still_picture()
  weigh(tab, two_sizes_and_a_giant)
  tab.click("By proportion")
  wait(1s)
  expect tab.texts(css(".sizes small")) == ["24 potatoes", "24 potatoes"]
  expect tab.texts(css(".range b")) == ["2.5% to 32%"]

  // The range takes in 23 of the 35 levels. A label is 23 pixels above its end, and wider than a
  // root.
  stray_blue = TestColor { r: 0xb7, g: 0xc9, b: 0xf2, a: 255 }
  for (grams, color) in [(80.0, root_gold), (180.0, root_gold), (1800.0, stray_blue)] {
    x = ((grams / 68.0).ln() / (1800.0 / 68.0).ln() + 0.1) * 880.0 / 1.2
    expect color_at(tab, x - 10.0, 541.0) == color and color_at(tab, x + 10.0, 541.0) == color
  }
}

// How many gold labels a row crosses in its first 180 pixels. A root is under 16 pixels wide.
fn count_labels(tab: BrowserTab, y: F64) -> Int {
  var labels = 0, run = 0
  for x in 0..180 by 2 {
    run = if color_at(tab, F64(x), y) == root_gold { run + 2 } else { 0 }
    if run == 20 { labels += 1 }
  }

  labels
}

test "by grams, two light sizes beside a giant have labels, and nothing hides their knots" {
  set_time_limit(120s)
  tab = open_still_picture()
  weigh(tab, two_sizes_and_a_giant)

  // Each has the window's width, the canvas's, the dashed line's y, and a row through the labels.
  for (window, width, line, row) in [(1280, 880.0, 490.0, 451.0), (390, 366.0, 349.0, 374.0)] {
    tab.resize(window, 800)
    wait(1s)
    expect tab.texts(css(".sizes b")) == ["80 g", "180 g"]
    expect count_labels(tab, row) == 2

    // The ruler runs from -105.2 g to 1,973.2 g.
    for grams in [80.0, 180.0] {
      expect color_at(tab, (grams + 105.2) * width / 2078.4, line) == root_gold
    }
  }
}

const stake_red = TestColor { r: 0xb5, g: 0x38, b: 0x2a, a: 255 }

fn has_post_at(tab: BrowserTab, x: F64) -> Bool { color_at(tab, x, ground + 36.0) == stake_red }

// A sign is at least 33 pixels wide, so none is missed.
fn count_signs(tab: BrowserTab) -> Int {
  is_red = List.filled_by(29, i => color_at(tab, 20.0 + 30.0 * F64(i), ground + 5.0) == stake_red)
  is_red.count(it => it) - List.filled_by(28, i => is_red[i] and is_red[i + 1]).count(it => it)
}

test "a stake stands at the dividing weight, where the slots leave it and the ruler moves it" {
  set_time_limit(120s)
  tab = open_still_picture()
  weigh(tab, two_sizes)
  wait(1s)
  expect has_post_at(tab, 440.0) and count_signs(tab) == 1
  tab.click("Jiggle")
  wait(1s)
  expect has_post_at(tab, 440.0)

  // No part of it is above the ground, where the counts and the pennants are.
  expect List
    .filled_by(8, i => color_at(tab, 440.0, ground + 1.0 - 3.0 * F64(i)))
    .all(color => color != stake_red)
  tab.click("By proportion")
  wait(1s)
  x = ((141.0 / 90.0).ln() / (210.0 / 90.0).ln() + 0.1) * 880.0 / 1.2
  expect has_post_at(tab, x) and not has_post_at(tab, 440.0)
}

test "three dips have a stake each, and four have none" {
  set_time_limit(120s)
  tab = open_still_picture()
  weigh(tab, "100 200 300 400 ".repeat(10))
  end_range_at(tab, "20 g")
  wait(1s)

  // The ruler runs from 70 g to 430 g.
  expect [150.0, 250.0, 350.0].all(grams => has_post_at(tab, (grams - 70.0) * 880.0 / 360.0))
  expect count_signs(tab) == 3
  weigh(tab, "100 200 300 400 500 ".repeat(10))
  end_range_at(tab, "20 g")
  wait(1s)
  expect count_signs(tab) == 0
}
