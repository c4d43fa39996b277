import test_tabs { css, open_tab }

with test_tabs

test "narrowing the bins keeps the starting point inside one" {
  tab = open_tab("/")
  tab.type("Bin width", "4000")
  tab.type("Starting point", "2500")
  expect tab.texts(css(".slots b")) == ["40 g", "25 g"]
  tab.type("Bin width", "1200")
  expect tab.texts(css(".slots b")) == ["12 g", "11 g"]
}

test "another sack starts with its own slots" {
  tab = open_tab("/")
  tab.type("Starting point", "300")
  tab.click("Prize patch")
  expect tab.texts(css(".slots b")) == ["20 g", "0 g"]
  expect tab.value("Bin width") == "2000"
}

test "the range of smoothing is stated, and can be moved and put back" {
  tab = open_tab("/")
  expect tab.texts(css(".range b")) == ["1.2 g to 20 g"] and tab.is_disabled("Suggested range")
  tab.type("Range of smoothing", "3")
  expect tab.texts(css(".range b")) == ["1.2 g to 1.8 g"]
  expect tab.has_text(css(".range"), "all 4 levels")
  tab.click("Suggested range")
  expect tab.texts(css(".range b")) == ["1.2 g to 20 g"]
}

test "the humps change with the slots, and the verdict doesn't" {
  tab = open_tab("/")
  verdict: List<Text> = [
    "It looks like two sizes",
    "88 g 76 potatoes 172 g 54 potatoes",
    "Sturdy peaks near 88 g and 172 g last from 1.2 g to 20 g of smoothing.",
  ]
  expect tab.texts(css(".verdict > *")) == verdict
  expect tab.texts(css(".humps")) == ["These slots make 5 humps, and 2 have sturdy roots."]
  tab.type("Bin width", "6800")
  tab.type("Starting point", "4900")
  expect tab.texts(css(".humps"))
    == ["These slots make 1 hump, and 1 has a sturdy root. They hide 1 sturdy peak."]
  expect tab.texts(css(".verdict > *")) == verdict
}

test "one giant is a stray, and not a second size" {
  tab = open_tab("/")
  tab.click("Prize patch")
  expect tab.is_visible("It looks like one size")
  expect tab.texts(css(".verdict p"))
    .has("The peak near 430 g lasts, but it's a stray, with just 1 potato.")
}

test "each mystery sack is a new one, and comes muddy" {
  tab = open_tab("/")
  tab.click("Mystery sack")
  tab.click("Wash them to see what was planted")
  first = tab.texts(css(".washing li"))
  tab.click("Mystery sack")
  expect tab.count(css(".washing li")) == 0
  tab.click("Wash them to see what was planted")
  expect tab.texts(css(".washing li")) != first
}
