// A peak has the same name all over the page.
import test_tabs { css }
import ./helpers { open_page, weigh }

with test_tabs

test "a heavy potato doesn't spoil the names of light sizes" {
  tab = open_page()
  weigh(tab, "3 3 3 3 3 4 4 2 2 700")
  expect tab.texts(css(".sizes li")) == ["3 g 9 potatoes"]
  expect tab.texts(css(".verdict p"))[0].starts_with("One sturdy peak, near 3 g, lasts")
  expect tab.texts(css(".verdict p"))[1]
    == "The peak near 700 g lasts, but it's a stray, with just 1 potato."
  weigh(tab, "{"5 6 6 6 7 13 14 14 14 15 ".repeat(2)} 700")
  expect tab.texts(css(".sizes li")) == ["6.1 g 10 potatoes", "14 g 10 potatoes"]
  expect tab.texts(css(".verdict p"))[0].starts_with("Sturdy peaks near 6.1 g and 14 g last")
}

test "two close sizes have different names, which are the same all over the page" {
  tab = open_page()
  weigh(tab, "{"116 124 ".repeat(10)} 800")
  expect tab.texts(css(".sizes li")) == ["116 g 10 potatoes", "124 g 10 potatoes"]
  expect tab.texts(css(".verdict p"))[0].starts_with("Sturdy peaks near 116 g and 124 g last")
  expect tab.texts(css(".verdict p"))[1]
    == "The peak near 800 g lasts, but it's a stray, with just 1 potato."
  expect tab.texts(css(".gallery > p"))[0].contains("The sturdy peak near 116 g keeps")
  expect tab.texts(css(".gallery > p"))[0].contains("The one near 124 g keeps")
  expect tab.texts(css(".ledger tbody tr:has(.badge) > :first-child")).sorted()
    == ["116 g", "124 g", "800 g"]

  // The ruler runs from 47.6 g to 868.4 g, so 116 g is 73 pixels along it.
  tab.point_at(css("canvas"), 73.0, 420.0)
  expect tab.texts(css(".caption"))[0].starts_with("A sturdy peak near 116 g.")

  // The sliders still go by 10 g.
  expect tab.attribute("Bin width", "step") == "1000"
}

test "a name is made finer to be on its own side of the dividing weight, all over the page" {
  set_time_limit(120s)
  tab = open_page()
  weigh(tab, "{"99 104 ".repeat(10)} 800")
  for (ruler, figure) in [("By proportion", 101), ("By grams", 102)] {
    tab.click(ruler)
    expect tab.texts(css(".sizes li")) == ["99 g 10 potatoes", "104 g 10 potatoes"]
    expect tab.texts(css(".divide")) == ["Divide them at {figure} g."]
    expect tab.texts(css(".verdict p"))[0].starts_with("Sturdy peaks near 99 g and 104 g last")
    expect tab.texts(css(".gallery > p"))[0].contains("The one near 104 g keeps")
    expect tab.texts(css(".ledger tbody tr:has(.badge) > :first-child")).sorted()
      == ["104 g", "800 g", "99 g"]
  }

  // The ruler runs from 28.9 g to 870.1 g, so 104 g is 79 pixels along it.
  tab.point_at(css("canvas"), 80.0, 420.0)
  expect tab.texts(css(".caption"))[0].starts_with("A sturdy peak near 104 g.")
}
