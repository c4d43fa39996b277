import test_tabs { css }
import ./helpers { open_page, two_heaps, weigh }

with test_tabs

test "the bins list every potato once, with those on a boundary on the heavier side" {
  tab = open_page()
  weigh(tab, two_heaps)
  tab.type("Bin width", "4000")
  tab.type("Starting point", "3000")
  tab.click("Bins")
  expect tab.texts(css(".ledger tbody tr:has(.weights)")) == [
    "70 g to under 110 g 2 100, 109",
    "110 g to under 150 g 5 110, 110, 110, 111, 120",
    "150 g to under 190 g 1 180",
    "190 g to under 230 g 4 190, 190, 190, 200",
  ]
}

test "a bin that begins below zero is listed from zero" {
  tab = open_page()
  weigh(tab, "1 100")
  tab.type("Bin width", "4000")
  tab.type("Starting point", "3000")
  tab.click("Bins")
  expect tab.texts(css(".ledger tbody tr:has(.weights)"))[0] == "0 g to under 30 g 1 1"
}

test "a peak is listed as sturdy just as long as the range ends within its life" {
  tab = open_page()
  weigh(tab, "{"101 121 ".repeat(6)} 401")
  rows = css(".ledger tbody tr:has(.badge)")
  tab.type("Range of smoothing", "1")
  expect tab.texts(rows)[0] == "121 g 100 g or more 6 sturdy"
  expect tab.texts(rows)[2] == "101 g 9 g 6 sturdy"

  // Equal heaps that are 20 g apart merge at a smoothing of 10 g.
  tab.type("Range of smoothing", "15")
  expect tab.texts(css(".range b")) == ["1.6 g to 9 g"]
  expect tab.texts(css(".ledger .badge")) == ["sturdy", "stray", "sturdy"]
  tab.type("Range of smoothing", "16")
  expect tab.texts(css(".range b")) == ["1.6 g to 10 g"]
  expect tab.texts(css(".ledger .badge")) == ["sturdy", "stray", "fleeting"]
  expect tab.texts(rows)[0] == "111 g 100 g or more 12 sturdy"
}

test "the peaks are sorted by weight, and not by spelling" {
  tab = open_page()
  tab.click("Peak near")
  names = tab.texts(css(".ledger tbody tr:has(.badge) > :first-child"))
  expect names[..3] == ["53 g", "57 g", "62 g"] and names.last() == "216 g"
  expect names.join(", ").contains(", 89 g, 105 g, ")
}
