import test_tabs { BrowserTab, css }
import ./helpers { end_range_at, open_page, readme_example, weigh }

with test_tabs

fn tiles(tab: BrowserTab) -> List<Text> { tab.texts(css(".sizes li")) }

fn counts(tab: BrowserTab) -> List<Text> { tab.texts(css(".sizes small")) }

fn dividing(tab: BrowserTab) -> List<Text> { tab.texts(css(".verdict .divide")) }

test "the example in README.md is two sizes and a stray, however wide the bins are" {
  tab = open_page()
  weigh(tab, readme_example)
  verdict: List<Text> = [
    "Measured by grams",
    "It looks like two sizes",
    "79 g 7 potatoes 186 g 6 potatoes",
    "Divide them at 137 g.",
    "A potato of that weight goes in the heavier bag.",
    "Sturdy peaks near 79 g and 186 g last from 4 g to 36 g of smoothing.",
    "The peak near 640 g lasts, but it's a stray, with just 1 potato.",
  ]
  expect tab.texts(css(".verdict > *")) == verdict
  tab.type("Bin width", "2000")
  expect tab.texts(css(".dial b")) == ["20 g", "0 g", "4 g to 36 g"]
  expect tab.texts(css(".humps")) == ["These slots make 3 humps, and 2 have sturdy roots."]
  tab.type("Bin width", "20000")
  expect tab.texts(css(".dial b")) == ["200 g", "0 g", "4 g to 36 g"]
  expect tab.texts(css(".humps"))
    == ["These slots make 2 humps, and 1 has a sturdy root. They hide 1 sturdy peak."]
  expect tab.texts(css(".verdict > *")) == verdict
}

test "four giants and one tiny potato are two strays beside two sizes, by either ruler" {
  set_time_limit(120s)
  tab = open_page()
  weigh(tab, "5 {"400 ".repeat(40)}{"500 ".repeat(6)}{"1800 ".repeat(4)}")
  for (ruler, figure) in [("By grams", 470), ("By proportion", 450)] {
    tab.click(ruler)
    expect counts(tab) == ["40 potatoes", "6 potatoes"]
    expect tab.texts(css(".verdict p"))[1]
      == "2 peaks last but are strays, with under 5 potatoes each."
    expect dividing(tab) == ["Divide them at {figure} g."]
  }
}

test "five giants are a size, by either ruler" {
  set_time_limit(120s)
  tab = open_page()
  weigh(tab, "{"100 ".repeat(40)}{"200 ".repeat(6)}{"1800 ".repeat(5)}")
  for (ruler, light, heavy) in [("By grams", 170, 1000), ("By proportion", 150, 600)] {
    tab.click(ruler)
    expect tab.is_visible("It looks like three sizes")
    expect counts(tab) == ["40 potatoes", "6 potatoes", "5 potatoes"]
    expect dividing(tab) == ["Divide them at {light} g and {heavy} g."]
  }
}

test "the bags can call for a dividing weight in tenths of a gram" {
  tab = open_page()
  weigh(tab, "82 85 87 96 102 115 122 148 151 151 160 165 173 209")
  expect tiles(tab) == ["108 g 7 potatoes", "147 g 7 potatoes"]
  expect dividing(tab) == ["Divide them at 122.1 g."]
}

test "four sturdy peaks are counted, and have no tiles" {
  set_time_limit(120s)
  tab = open_page()
  weigh(tab, "100 200 300 400 ".repeat(10))
  end_range_at(tab, "20 g")
  expect tab.texts(css(".verdict h2")) == ["4 sturdy peaks"] and tiles(tab).is_empty()
}
