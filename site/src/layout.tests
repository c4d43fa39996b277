// The page fits its window, and its parts keep their places.
import test_tabs { BoundingBox, BrowserTab, css, wait }
import ./helpers { open_page, two_heaps, weigh }
import ./rules/sacks { Sack }

with test_tabs

test "the page fits a phone" {
  tab = open_page()
  tab.resize(360, 740, pixel_ratio: 2.0)
  wait(1s)
  tab.point_at(css("canvas"), 310.0, 200.0)
  expect tab.count(css(".caption")) == 1 and not tab.overflows_horizontally(css("html"))
  tab.click("Bins")
  expect not tab.overflows_horizontally(css("html"))
}

test "on a phone, the switch and the verdict come between the picture and the sliders" {
  set_time_limit(120s)
  tab = open_page()
  tab.resize(390, 844)
  for ruler in ["By proportion", "By grams"] {
    tab.click(ruler)
    boxes =
      ["canvas", ".rulers", ".verdict", ".slots", ".range"].map(it => tab.bounding_box(css(it)))
    for i in 1..boxes.size { expect boxes[i - 1].y + boxes[i - 1].height <= boxes[i].y }
  }
}

fn small_piles(tab: BrowserTab) -> List<Text> {
  List.filled_by(tab.count(css(".small-piles rect")), i => {
    tab.attribute(css(".small-piles rect:nth-of-type({i + 1})"), "height") else "?"
  })
}

test "on a phone, small piles are in sight of the slots' sliders, and follow them" {
  set_time_limit(120s)
  tab = open_page()
  weigh(tab, two_heaps)
  expect not tab.is_visible(css(".small-piles"))
  tab.resize(390, 800)
  tab.scroll_by(css("h1"), 0.0, tab.bounding_box("Bin width").y - 400.0)
  wait(1s)
  tab.type("Bin width", "2000")
  expect small_piles(tab) == ["6", "1", "0", "0", "4", "1"]
  tab.type("Starting point", "1000")
  expect small_piles(tab) == ["2", "5", "0", "0", "1", "4"]
  expect tab.count(css(".small-piles .rooted")) == 2
  (piles, slider) = (tab.bounding_box(css(".small-piles svg")), tab.bounding_box("Bin width"))
  expect slider.y.is_near(400.0, 2.0)
  expect piles.y >= 0.0 and piles.height >= 64.0 and piles.y + piles.height <= slider.y
  expect not tab.overflows_horizontally(css("html"))
}

test "on a phone, the Peaks table shows all four columns, even with the longest figures" {
  set_time_limit(120s)
  tab = open_page()
  tab.resize(390, 844)
  for weights in ["60 61 62 63 64 190", "0.01 4999.37 4990 4980 4985 4970"] {
    weigh(tab, weights)
    for ruler in ["By proportion", "By grams"] {
      tab.click(ruler)
      expect not tab.overflows_horizontally(css(".peaks"))
      expect not tab.overflows_horizontally(css("html"))
      room = tab.bounding_box(css(".ledger [role=tabpanel]"))
      headings = tab.bounding_boxes(css(".peaks th"))
      expect headings.size == 4
      expect headings.all(it => room.x <= it.x and it.x + it.width <= room.x + room.width + 0.5)
    }
  }
}

fn is_inside(boxes: [BoundingBox], room: BoundingBox) -> Bool {
  boxes.all(it => room.x - 0.5 <= it.x and it.x + it.width <= room.x + room.width + 0.5)
}

// The page is one column wide.
fn expect_to_fit(tab: BrowserTab) {
  expect not tab.overflows_horizontally(css("html"))
  expect is_inside(tab.bounding_boxes(css(".panel")), tab.bounding_box(css("canvas")))
  expect is_inside(tab.bounding_boxes(css(".findings *")), tab.bounding_box(css(".story")))
  expect not tab.overflows_horizontally(css(".peaks")) and tab.count(css(".peaks th")) == 4
  expect is_inside(
    tab.bounding_boxes(css(".peaks :is(th, th button > *, .badge)")),
    tab.bounding_box(css(".ledger [role=tabpanel]")),
  )
}

test "every sack fits phones of 320 and 344 pixels, washed or not and by either ruler" {
  set_time_limit(120s)
  tab = open_page()
  tab.resize(each(320, 344), 640)
  for sack in Sack.all {
    tab.click(sack.label)
    expect_to_fit(tab)
    tab.click("By proportion")
    expect_to_fit(tab)
    tab.click("Wash them to see what was planted")
    expect_to_fit(tab)
    tab.click("By grams")
    expect_to_fit(tab)
  }
}

test "the longest figures fit any width from 320 pixels up" {
  set_time_limit(120s)
  tab = open_page()
  weigh(tab, "{"4998.6 4999.2 4999.8 ".repeat(110)} 4990.37")
  expect tab.texts(css(".sizes b")) == ["4998.6 g", "4999.2 g", "4999.8 g"]
  for width in [320, 330, 345, 360, 375, 387, 414, 480, 540, 600, 900] {
    tab.resize(width, 640)
    expect_to_fit(tab)
  }
}

test "the Bins table doesn't scroll sideways, on a phone or in the narrowest of two columns" {
  tab = open_page()
  tab.click("Bins")
  for width in [320, 930] {
    tab.resize(width, 640)
    expect not tab.overflows_horizontally(css(".sheet"))
  }
}

test "the sliders stay put when a second opinion comes and goes" {
  tab = open_page()
  gap = tab.bounding_box(css(".range")).y - tab.bounding_box(css("canvas")).y
  expect tab.count(css(".opinion p")) == 0
  tab.press_in("Range of smoothing", "end")
  expect tab.count(css(".opinion p")) == 1
  expect tab.bounding_box(css(".range")).y - tab.bounding_box(css("canvas")).y == gap
}

test "the sliders stay put when the line on dividing comes and goes" {
  set_time_limit(120s)
  tab = open_page()
  tab.click("Mixed bed")
  gap = tab.bounding_box(css(".range")).y - tab.bounding_box(css("canvas")).y
  expect tab.count(css(".divide")) == 1 and tab.count(css(".opinion p")) == 1
  tab.press_in("Range of smoothing", "end")
  expect tab.count(css(".divide")) == 0
  expect tab.bounding_box(css(".range")).y - tab.bounding_box(css("canvas")).y == gap
}
