import test_tabs { css }
import ./helpers { open_page, weigh }

with test_tabs

test "narrowing the bins keeps the starting point inside one" {
  tab = open_page()
  tab.type("Bin width", "4000")
  tab.type("Starting point", "2500")
  expect tab.texts(css(".slots b")) == ["40 g", "25 g"]
  tab.type("Bin width", "1200")
  expect tab.texts(css(".slots b")) == ["12 g", "11 g"]
}

test "another sack starts with its own slots" {
  tab = open_page()
  tab.type("Starting point", "300")
  tab.click("Prize patch")
  expect tab.texts(css(".slots b")) == ["20 g", "0 g"]
  expect tab.value("Bin width") == "2000"
}

test "the range of smoothing is stated, and can be moved and put back" {
  tab = open_page()
  expect tab.texts(css(".range b")) == ["1.2 g to 20 g"] and tab.is_disabled("Suggested range")
  tab.type("Range of smoothing", "3")
  expect tab.texts(css(".range b")) == ["1.2 g to 1.8 g"]
  expect tab.has_text(css(".range"), "all 4 levels")
  tab.click("Suggested range")
  expect tab.texts(css(".range b")) == ["1.2 g to 20 g"]
}

test "the thumbs are where the readings say, though a switch changes the sliders' steps" {
  tab = open_page()
  weigh(tab, "20 700")
  for (ruler, width, start) in [("By proportion", "20%", "100 g"), ("By grams", "20 g", "0 g")] {
    tab.click(ruler)
    expect tab.texts(css(".slots b")) == [width, start] and tab.value("Bin width") == "2000"
  }
}

test "every jiggle changes the slots" {
  tab = open_page()
  for _ in 0..5 {
    before = tab.texts(css(".slots b"))
    tab.click("Jiggle")
    expect tab.texts(css(".slots b")) != before
  }
}
