import test_tabs { BrowserTab, css, open_blank_tab }

// Five frames a second is the fewest at which the potatoes keep up with the clock.
pub fn open_page() -> BrowserTab {
  tab = open_blank_tab()
  tab.set_frame_rate(5)
  tab.visit("/")
  tab
}

pub fn weigh(tab: BrowserTab, weights: Str) {
  tab.click("Weigh your own")
  tab.type("Weights in grams", "")
  tab.paste("Weights in grams", weights)
  tab.click("Tip them on the belt")
}

// Shortens the range of smoothing until it ends at this reading.
pub fn end_range_at(tab: BrowserTab, reading: Str) {
  while not tab.texts(css(".range b"))[0].ends_with(" to {reading}") {
    expect tab.value("Range of smoothing") != "1"
    tab.press_in("Range of smoothing", "left")
  }
}

// Seven potatoes around 110 g and five around 190 g. The ruler runs from 90 g to 210 g.
pub const two_heaps = "100 109 110 110 110 111 120 180 190 190 190 200"

// Where a weight in grams is on the canvas, for `two_heaps`. The canvas is 880 by 680.
pub fn x_of(grams: F64) -> F64 { (grams - 90.0) * 880.0 / 120.0 }

pub const ground = 388.0

// Seven potatoes around 40 g and five around 200 g, between two that are five doublings apart. By
// proportion, the ruler has half a doubling more at each end.
pub const doublings = "12.5 36 39 40 40 40 41 44 180 200 200 200 220 400"

// Where a weight in grams is on the canvas by proportion, for `doublings`.
pub fn x_by_proportion(grams: F64) -> F64 { ((grams / 12.5).log2() + 0.5) * 880.0 / 6.0 }

// The example in README.md. By grams, the ruler runs from 4.2 g to 697.8 g.
pub const readme_example = "62 70 74 78 81 85 93 168 177 185 190 198 211 640"

pub fn chosen_ruler(tab: BrowserTab) -> List<Text> { tab.texts(css(".rulers [aria-pressed=true]")) }
