import test_tabs { TestColor, css, wait }
import ./helpers { open_page }

with test_tabs

const root_gold = TestColor { r: 255, g: 194, b: 51, a: 255 }

// The canvas is 880 by 680, and the deepest level is 26 pixels above its bottom.
test "one root goes all the way down" {
  tab = open_page()
  tab.press_in("Range of smoothing", "end")
  wait(9s)
  golden = List
    .filled_by(110, i => 8.0 * F64(i))
    .filter(x => tab.color_at(css("canvas"), x, 654.0) == root_gold)
  expect golden.size == 1 or (golden.size == 2 and golden[1] - golden[0] == 8.0)
}
