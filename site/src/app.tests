// The page as a whole.
import test_tabs { css, wait }
import ./helpers { open_page, weigh }

with test_tabs

test "the largest harvest can replace one that's still on the belt, and be replaced" {
  set_time_limit(120s)
  tab = open_page()
  wait(1s)
  weigh(tab, List.filled_by(1000, i => "{60 + i % 2 * 150 + i % 31 + i % 17}").join(" "))
  wait(1s)
  expect tab.texts(css(".sizes small")) == ["500 potatoes", "500 potatoes"]
  expect tab.texts(css(".divide")) == ["Divide them at 158 g."]
  tab.click("By proportion")
  wait(1s)
  expect tab.texts(css(".sizes small")) == ["500 potatoes", "500 potatoes"]
  tab.click("By grams")
  tab.click("Long row")
  wait(1s)
  expect tab.texts(css(".sizes small")) == ["90 potatoes"]
}

test "nothing that's done at random breaks the page" {
  set_time_limit(120s)
  open_page().run_random_steps(60)
}
