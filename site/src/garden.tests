import test_tabs { BrowserTab, css }
import ./helpers { chosen_ruler, open_page, weigh }

with test_tabs

fn bin_rows(tab: BrowserTab) -> List<Text> { tab.texts(css(".ledger tbody tr:has(.weights)")) }

fn open_on_the_edge() -> BrowserTab {
  tab = open_page()
  weigh(tab, "90.89 90.9 99.99 100 109.99 110 121 133.1 146.41 161.05 161.06")
  tab.click("By proportion")
  tab.type("Bin width", "1000")
  tab.click("Bins")
  tab
}

test "by proportion, the boundaries that she reads are those that sort" {
  set_time_limit(120s)
  tab = open_on_the_edge()
  expect tab.texts(css(".slots b")) == ["10%", "100 g"]
  expect bin_rows(tab) == [
    "82.63 g to under 90.9 g 1 90.89",
    "90.9 g to under 100 g 2 90.9, 99.99",
    "100 g to under 110 g 2 100, 109.99",
    "110 g to under 121 g 1 110",
    "121 g to under 133.1 g 1 121",
    "133.1 g to under 146.41 g 1 133.1",
    "146.41 g to under 161.06 g 2 146.41, 161.05",
    "161.06 g to under 177.17 g 1 161.06",
  ]

  // The middle of that bin is 511 pixels along, and its one potato lies on the ground there.
  tab.point_at(css("canvas"), 511.0, 376.0)
  expect tab.texts(css(".caption"))
    == ["121 g is right on a boundary, so it goes to the heavier bin, from 121 g to under 133.1 g."]
}

test "by proportion, the starting point moves every boundary, and stays within one width" {
  set_time_limit(120s)
  tab = open_on_the_edge()
  tab.type("Starting point", "10500")
  expect bin_rows(tab) == [
    "86.77 g to under 95.45 g 2 90.89, 90.9",
    "95.45 g to under 105 g 2 99.99, 100",
    "105 g to under 115.5 g 2 109.99, 110",
    "115.5 g to under 127.05 g 1 121",
    "127.05 g to under 139.76 g 1 133.1",
    "139.76 g to under 153.74 g 1 146.41",
    "153.74 g to under 169.12 g 2 161.05, 161.06",
  ]
  tab.press_in("Starting point", "end")
  expect tab.texts(css(".slots b")) == ["10%", "109 g"]
  tab.type("Bin width", "400")
  expect tab.texts(css(".slots b")) == ["4%", "103 g"]
  tab.press_in("Bin width", "home")
  expect tab.texts(css(".slots b")) == ["1%", "100 g"]
}

test "switching there and back leaves the same potatoes, washed, as they were first sorted" {
  set_time_limit(120s)
  tab = open_page()
  expect chosen_ruler(tab) == ["By grams"]
  tab.click("Mystery sack")
  tab.click("Wash them to see what was planted")
  tab.click("Bins")
  shown = css("aside, .ledger tbody")
  (opened_with, planted) = (tab.texts(shown), tab.texts(css(".washing li")))
  for slider in ["Bin width", "Starting point", "Range of smoothing"] {
    tab.press_in(slider, "end")
  }

  // The ruler that's already chosen isn't a switch.
  moved = tab.texts(css(".dial b"))
  tab.click("By grams")
  expect tab.texts(css(".dial b")) == moved and tab.texts(shown) != opened_with
  tab.click("By proportion")
  expect tab.is_disabled("Suggested range") and tab.texts(css(".slots b"))[1] == "100 g"
  expect tab.texts(css(".washing li")) == planted
  tab.click("By grams")
  expect tab.texts(shown) == opened_with
}

test "her choice of ruler stays for the next harvest, and the verdict says which it is" {
  set_time_limit(120s)
  tab = open_page()
  tab.click("By proportion")
  tab.click("Back bed")
  expect chosen_ruler(tab) == ["By proportion"]

  // They're 0.688 apart. A 150th of that is 0.46%, and half of it ÷ 32^0.2 is 18.8%.
  weigh(tab, "101 201 ".repeat(16))
  expect tab.texts(css(".verdict > *")) == [
    "Measured by proportion",
    "It looks like two sizes",
    "101 g 16 potatoes 201 g 16 potatoes",
    "Divide them at 142 g.",
    "A potato of that weight goes in the heavier bag.",
    "Sturdy peaks near 101 g and 201 g last from 0.5% to 20% of smoothing.",
  ]
  expect tab.texts(css(".ledger tbody tr:has(.badge)"))
    == ["101 g 28% or more 16 sturdy", "201 g 28% or more 16 sturdy"]
}

test "a reload goes back to Back bed by grams, and keeps her list" {
  tab = open_page()
  weigh(tab, "90 95 100")
  tab.click("By proportion")
  tab.reload()
  expect tab.texts(css(".sacks [aria-pressed=true]")) == ["Back bed"]
  expect chosen_ruler(tab) == ["By grams"] and tab.has_text(css(".story"), "130 potatoes.")
  tab.click("Weigh your own")
  expect tab.value("Weights in grams") == "90 95 100"
}

test "each mystery sack is a new one, and comes muddy" {
  tab = open_page()
  tab.click("Mystery sack")
  tab.click("Wash them to see what was planted")
  first = tab.texts(css(".washing li"))
  tab.click("Mystery sack")
  expect tab.count(css(".washing li")) == 0
  tab.click("Wash them to see what was planted")
  expect tab.texts(css(".washing li")) != first
}
