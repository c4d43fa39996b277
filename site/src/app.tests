import test_tabs { BoundingBox, BrowserTab, css, wait }
import ./helpers { open_page, two_heaps, weigh }
import ./rules/sacks { Sack }

with test_tabs

test "narrowing the bins keeps the starting point inside one" {
  tab = open_page()
  tab.type("Bin width", "4000")
  tab.type("Starting point", "2500")
  expect tab.texts(css(".slots b")) == ["40 g", "25 g"]
  tab.type("Bin width", "1200")
  expect tab.texts(css(".slots b")) == ["12 g", "11 g"]
}

test "another sack starts with its own slots" {
  tab = open_page()
  tab.type("Starting point", "300")
  tab.click("Prize patch")
  expect tab.texts(css(".slots b")) == ["20 g", "0 g"]
  expect tab.value("Bin width") == "2000"
}

test "the range of smoothing is stated, and can be moved and put back" {
  tab = open_page()
  expect tab.texts(css(".range b")) == ["1.2 g to 20 g"] and tab.is_disabled("Suggested range")
  tab.type("Range of smoothing", "3")
  expect tab.texts(css(".range b")) == ["1.2 g to 1.8 g"]
  expect tab.has_text(css(".range"), "all 4 levels")
  tab.click("Suggested range")
  expect tab.texts(css(".range b")) == ["1.2 g to 20 g"]
}

test "the humps change with the slots, and the verdict doesn't" {
  tab = open_page()
  verdict: List<Text> = [
    "Measured by grams",
    "It looks like two sizes",
    "88 g 76 potatoes 172 g 54 potatoes",
    "Divide them at 136 g.",
    "A potato of that weight goes in the heavier bag.",
    "Sturdy peaks near 88 g and 172 g last from 1.2 g to 20 g of smoothing.",
  ]
  expect tab.texts(css(".verdict > *")) == verdict
  expect tab.texts(css(".humps")) == ["These slots make 5 humps, and 2 have sturdy roots."]
  tab.type("Bin width", "6800")
  tab.type("Starting point", "4900")
  expect tab.texts(css(".humps"))
    == ["These slots make 1 hump, and 1 has a sturdy root. They hide 1 sturdy peak."]
  expect tab.texts(css(".verdict > *")) == verdict
}

test "one giant is a stray, and not a second size" {
  tab = open_page()
  tab.click("Prize patch")
  expect tab.is_visible("It looks like one size")
  expect tab.texts(css(".verdict p"))
    .has("The peak near 430 g lasts, but it's a stray, with just 1 potato.")
}

test "a heavy potato doesn't spoil the names of light sizes" {
  tab = open_page()
  weigh(tab, "3 3 3 3 3 4 4 2 2 700")
  expect tab.texts(css(".sizes li")) == ["3 g 9 potatoes"]
  expect tab.texts(css(".verdict p"))[0].starts_with("One sturdy peak, near 3 g, lasts")
  expect tab.texts(css(".verdict p"))[1]
    == "The peak near 700 g lasts, but it's a stray, with just 1 potato."
  weigh(tab, "{"5 6 6 6 7 13 14 14 14 15 ".repeat(2)} 700")
  expect tab.texts(css(".sizes li")) == ["6.1 g 10 potatoes", "14 g 10 potatoes"]
  expect tab.texts(css(".verdict p"))[0].starts_with("Sturdy peaks near 6.1 g and 14 g last")
}

test "two close sizes have different names, which are the same all over the page" {
  tab = open_page()
  weigh(tab, "{"116 124 ".repeat(10)} 800")
  expect tab.texts(css(".sizes li")) == ["116 g 10 potatoes", "124 g 10 potatoes"]
  expect tab.texts(css(".verdict p"))[0].starts_with("Sturdy peaks near 116 g and 124 g last")
  expect tab.texts(css(".verdict p"))[1]
    == "The peak near 800 g lasts, but it's a stray, with just 1 potato."
  expect tab.texts(css(".gallery > p"))[0].contains("The sturdy peak near 116 g keeps")
  expect tab.texts(css(".gallery > p"))[0].contains("The one near 124 g keeps")
  expect tab.texts(css(".ledger tbody tr:has(.badge) > :first-child")).sorted()
    == ["116 g", "124 g", "800 g"]

  // The ruler runs from 47.6 g to 868.4 g, so 116 g is 73 pixels along it.
  tab.point_at(css("canvas"), 73.0, 420.0)
  expect tab.texts(css(".caption"))[0].starts_with("A sturdy peak near 116 g.")

  // The sliders still go by 10 g.
  expect tab.attribute("Bin width", "step") == "1000"
}

test "a name is made finer to be on its own side of the dividing weight, all over the page" {
  set_time_limit(120s)
  tab = open_page()
  weigh(tab, "{"99 104 ".repeat(10)} 800")
  for (ruler, figure) in [("By proportion", 101), ("By grams", 102)] {
    tab.click(ruler)
    expect tab.texts(css(".sizes li")) == ["99 g 10 potatoes", "104 g 10 potatoes"]
    expect tab.texts(css(".divide")) == ["Divide them at {figure} g."]
    expect tab.texts(css(".verdict p"))[0].starts_with("Sturdy peaks near 99 g and 104 g last")
    expect tab.texts(css(".gallery > p"))[0].contains("The one near 104 g keeps")
    expect tab.texts(css(".ledger tbody tr:has(.badge) > :first-child")).sorted()
      == ["104 g", "800 g", "99 g"]
  }

  // The ruler runs from 28.9 g to 870.1 g, so 104 g is 79 pixels along it.
  tab.point_at(css("canvas"), 80.0, 420.0)
  expect tab.texts(css(".caption"))[0].starts_with("A sturdy peak near 104 g.")
}

test "each mystery sack is a new one, and comes muddy" {
  tab = open_page()
  tab.click("Mystery sack")
  tab.click("Wash them to see what was planted")
  first = tab.texts(css(".washing li"))
  tab.click("Mystery sack")
  expect tab.count(css(".washing li")) == 0
  tab.click("Wash them to see what was planted")
  expect tab.texts(css(".washing li")) != first
}

test "the page fits a phone" {
  tab = open_page()
  tab.resize(360, 740, pixel_ratio: 2.0)
  wait(1s)
  tab.point_at(css("canvas"), 310.0, 200.0)
  expect tab.count(css(".caption")) == 1 and not tab.overflows_horizontally(css("html"))
  tab.click("Bins")
  expect not tab.overflows_horizontally(css("html"))
}

test "on a phone, the switch and the verdict come between the picture and the sliders" {
  set_time_limit(120s)
  tab = open_page()
  tab.resize(390, 844)
  for ruler in ["By proportion", "By grams"] {
    tab.click(ruler)
    boxes =
      ["canvas", ".rulers", ".verdict", ".slots", ".range"].map(it => tab.bounding_box(css(it)))
    for i in 1..boxes.size { expect boxes[i - 1].y + boxes[i - 1].height <= boxes[i].y }
  }
}

fn small_piles(tab: BrowserTab) -> List<Text> {
  List.filled_by(tab.count(css(".small-piles rect")), i => {
    tab.attribute(css(".small-piles rect:nth-of-type({i + 1})"), "height") else "?"
  })
}

test "on a phone, small piles are in sight of the slots' sliders, and follow them" {
  set_time_limit(120s)
  tab = open_page()
  weigh(tab, two_heaps)
  expect not tab.is_visible(css(".small-piles"))
  tab.resize(390, 800)
  tab.scroll_by(css("h1"), 0.0, tab.bounding_box("Bin width").y - 400.0)
  wait(1s)
  tab.type("Bin width", "2000")
  expect small_piles(tab) == ["6", "1", "0", "0", "4", "1"]
  tab.type("Starting point", "1000")
  expect small_piles(tab) == ["2", "5", "0", "0", "1", "4"]
  expect tab.count(css(".small-piles .rooted")) == 2
  (piles, slider) = (tab.bounding_box(css(".small-piles svg")), tab.bounding_box("Bin width"))
  expect slider.y.is_near(400.0, 2.0)
  expect piles.y >= 0.0 and piles.height >= 64.0 and piles.y + piles.height <= slider.y
  expect not tab.overflows_horizontally(css("html"))
}

test "on a phone, the Peaks table shows all four columns, even with the longest figures" {
  set_time_limit(120s)
  tab = open_page()
  tab.resize(390, 844)
  for weights in ["60 61 62 63 64 190", "0.01 4999.37 4990 4980 4985 4970"] {
    weigh(tab, weights)
    for ruler in ["By proportion", "By grams"] {
      tab.click(ruler)
      expect not tab.overflows_horizontally(css(".peaks"))
      expect not tab.overflows_horizontally(css("html"))
      room = tab.bounding_box(css(".ledger [role=tabpanel]"))
      headings = tab.bounding_boxes(css(".peaks th"))
      expect headings.size == 4
      expect headings.all(it => room.x <= it.x and it.x + it.width <= room.x + room.width + 0.5)
    }
  }
}

fn is_inside(boxes: [BoundingBox], room: BoundingBox) -> Bool {
  boxes.all(it => room.x - 0.5 <= it.x and it.x + it.width <= room.x + room.width + 0.5)
}

// The page is one column wide.
fn expect_to_fit(tab: BrowserTab) {
  expect not tab.overflows_horizontally(css("html"))
  expect is_inside(tab.bounding_boxes(css(".panel")), tab.bounding_box(css("canvas")))
  expect is_inside(tab.bounding_boxes(css(".findings *")), tab.bounding_box(css(".story")))
  expect not tab.overflows_horizontally(css(".peaks")) and tab.count(css(".peaks th")) == 4
  expect is_inside(
    tab.bounding_boxes(css(".peaks :is(th, th button > *, .badge)")),
    tab.bounding_box(css(".ledger [role=tabpanel]")),
  )
}

test "Back bed fits a phone that's 320 pixels wide" {
  tab = open_page()
  tab.resize(320, 640)
  expect_to_fit(tab)
}

test "so does every sack, washed or not and by either ruler, and on a slightly wider phone" {
  set_time_limit(120s)
  tab = open_page()
  tab.resize(each(320, 344), 640)
  for sack in Sack.all {
    tab.click(sack.label)
    expect_to_fit(tab)
    tab.click("By proportion")
    expect_to_fit(tab)
    tab.click("Wash them to see what was planted")
    expect_to_fit(tab)
    tab.click("By grams")
    expect_to_fit(tab)
  }
}

test "and so do the longest figures, at any width from there up" {
  set_time_limit(120s)
  tab = open_page()
  weigh(tab, "{"4998.6 4999.2 4999.8 ".repeat(110)} 4990.37")
  expect tab.texts(css(".sizes b")) == ["4998.6 g", "4999.2 g", "4999.8 g"]
  for width in [320, 330, 345, 360, 375, 387, 414, 480, 540, 600, 900] {
    tab.resize(width, 640)
    expect_to_fit(tab)
  }
}

test "the Bins table doesn't scroll sideways, on a phone or in the narrowest of two columns" {
  tab = open_page()
  tab.click("Bins")
  for width in [320, 930] {
    tab.resize(width, 640)
    expect not tab.overflows_horizontally(css(".sheet"))
  }
}

test "the sliders stay put when a second opinion comes and goes" {
  tab = open_page()
  gap = tab.bounding_box(css(".range")).y - tab.bounding_box(css("canvas")).y
  expect tab.count(css(".opinion p")) == 0
  tab.press_in("Range of smoothing", "end")
  expect tab.count(css(".opinion p")) == 1
  expect tab.bounding_box(css(".range")).y - tab.bounding_box(css("canvas")).y == gap
}

test "the sliders stay put when the line on dividing comes and goes" {
  set_time_limit(120s)
  tab = open_page()
  tab.click("Mixed bed")
  gap = tab.bounding_box(css(".range")).y - tab.bounding_box(css("canvas")).y
  expect tab.count(css(".divide")) == 1 and tab.count(css(".opinion p")) == 1
  tab.press_in("Range of smoothing", "end")
  expect tab.count(css(".divide")) == 0
  expect tab.bounding_box(css(".range")).y - tab.bounding_box(css("canvas")).y == gap
}

test "the largest harvest can replace one that's still on the belt, and be replaced" {
  set_time_limit(120s)
  tab = open_page()
  wait(1s)
  weigh(tab, List.filled_by(1000, i => "{60 + i % 2 * 150 + i % 31 + i % 17}").join(" "))
  wait(1s)
  expect tab.texts(css(".sizes small")) == ["500 potatoes", "500 potatoes"]
  expect tab.texts(css(".divide")) == ["Divide them at 158 g."]
  tab.click("By proportion")
  wait(1s)
  expect tab.texts(css(".sizes small")) == ["500 potatoes", "500 potatoes"]
  tab.click("By grams")
  tab.click("Long row")
  wait(1s)
  expect tab.texts(css(".sizes small")) == ["90 potatoes"]
}

test "nothing that's done at random breaks the page" {
  set_time_limit(120s)
  open_page().run_random_steps(60)
}
