import test_tabs { BrowserTab, css }
import ./helpers { doublings, ground, open_page, two_heaps, weigh, x_by_proportion, x_of }

with test_tabs

fn open_heaps_in_wide_bins() -> BrowserTab {
  tab = open_page()
  weigh(tab, two_heaps)
  tab.type("Bin width", "2000")
  tab
}

fn drag(tab: BrowserTab, from: (F64, F64), to: (F64, F64)) {
  tab.point_at(css("canvas"), from.0, from.1)
  tab.pointer_down()
  tab.point_at(css("canvas"), to.0, to.1)
}

fn settings(tab: BrowserTab) -> List<Text> { tab.texts(css(".dial b")) }

test "the boundaries follow a drag, until it's let go" {
  tab = open_heaps_in_wide_bins()
  drag(tab, (x_of(150.0), 200.0), (x_of(143.0), 600.0))
  tab.pointer_up()
  tab.point_at(css("canvas"), 100.0, 200.0)
  expect settings(tab) == ["20 g", "13 g", "0.7 g to 25 g"]
}

test "a drag in the soil moves the end of the range, which keeps two levels" {
  tab = open_heaps_in_wide_bins()
  drag(tab, (400.0, 500.0), (300.0, 670.0))
  expect settings(tab) == ["20 g", "0 g", "0.7 g to 36 g"]
  tab.point_at(css("canvas"), 300.0, 10.0)
  expect settings(tab) == ["20 g", "0 g", "0.7 g to 0.8 g"]
}

test "Escape undoes a drag" {
  set_time_limit(120s)
  tab = open_heaps_in_wide_bins()
  drag(tab, (400.0, each(200.0, 500.0)), (450.0, 450.0))
  tab.press("escape")
  tab.point_at(css("canvas"), 470.0, 470.0)
  tab.pointer_up()
  expect settings(tab) == ["20 g", "0 g", "0.7 g to 25 g"]
}

test "a second finger doesn't take over, and an interrupted touch is undone" {
  tab = open_heaps_in_wide_bins()
  tab.finger_down(css("canvas"), x_of(120.0), 200.0)
  tab.finger_move(css("canvas"), x_of(125.0), 200.0)
  tab.finger_down(css("canvas"), 600.0, 500.0, finger: 2)
  expect settings(tab) == ["20 g", "5 g", "0.7 g to 25 g"]
  tab.cancel_touch()
  expect settings(tab) == ["20 g", "0 g", "0.7 g to 25 g"]
}

test "pointing names a potato, a bin or a root" {
  tab = open_heaps_in_wide_bins()
  tab.point_at(css("canvas"), x_of(130.0), ground - 10.0)
  expect tab.texts(css(".caption"))
    == ["120 g is right on a boundary, so it goes to the heavier bin, from 120 g to under 140 g."]
  tab.point_at(css("canvas"), x_of(110.0), 150.0)
  expect tab.texts(css(".caption")) == ["6 potatoes from 100 g to under 120 g."]
  tab.point_at(css("canvas"), x_of(110.0), 560.0)
  expect tab.texts(css(".caption"))
    == ["A sturdy peak near 110 g. It lasts to a smoothing of 36 g or more."]
  tab.hover("Jiggle")
  expect tab.count(css(".caption")) == 0
}

test "a tap labels a root, and changes nothing" {
  tab = open_heaps_in_wide_bins()
  tab.finger_down(css("canvas"), x_of(110.0), 500.0)
  tab.finger_up()
  expect tab.has_text(css(".caption"), "A sturdy peak")
  expect settings(tab) == ["20 g", "0 g", "0.7 g to 25 g"]
}

fn open_doublings() -> BrowserTab {
  tab = open_page()
  weigh(tab, doublings)
  tab.click("By proportion")
  tab.type("Bin width", "10000")
  tab
}

test "by proportion, the boundaries follow a drag along that ruler" {
  tab = open_doublings()
  drag(tab, (x_by_proportion(50.0), 200.0), (x_by_proportion(75.0), 200.0))
  expect settings(tab)[..2] == ["100%", "150 g"]

  // Three times the weight is a whole bin, and half as much again.
  tab.point_at(css("canvas"), x_by_proportion(150.0), 200.0)
  expect settings(tab)[..2] == ["100%", "150 g"]
  tab.press("escape")
  expect settings(tab)[..2] == ["100%", "100 g"]
}

test "by proportion, pointing names a bin or a root" {
  tab = open_doublings()
  tab.point_at(css("canvas"), x_by_proportion(26.0), 120.0)
  expect tab.texts(css(".caption")) == ["7 potatoes from 25 g to under 50 g."]

  // The heavy heap draws this peak up a little. A third of the harvest's length is 217%.
  tab.point_at(css("canvas"), x_by_proportion(40.0), 520.0)
  expect tab.texts(css(".caption"))
    == ["A sturdy peak near 41 g. It lasts to a smoothing of 250% or more."]
}

test "switching rulers ends a drag, which then can't be undone onto the new one" {
  set_time_limit(120s)
  tab = open_doublings()
  tab.click("By grams")
  first = settings(tab)
  tab.click("By proportion")
  drag(tab, (400.0, each(200.0, 500.0)), (450.0, 450.0))
  tab.press_in("By grams", "enter")
  tab.point_at(css("canvas"), 480.0, 480.0)
  tab.press("escape")
  expect settings(tab) == first
}
