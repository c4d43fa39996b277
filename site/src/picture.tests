import test_tabs { TestColor, css, wait }
import ./helpers { open_page }

with test_tabs

const root_gold = TestColor { r: 255, g: 194, b: 51, a: 255 }

// The canvas is 880 by 680, and the deepest level is 26 pixels above its bottom.
test "one root goes all the way down" {
  tab = open_page()
  tab.press_in("Range of smoothing", "end")
  wait(9s)
  golden = List
    .filled_by(110, i => 8.0 * F64(i))
    .filter(x => tab.color_at(css("canvas"), x, 654.0) == root_gold)
  expect golden.size == 1 or (golden.size == 2 and golden[1] - golden[0] == 8.0)
}

test "washing shows the light potatoes red and the heavy ones gold" {
  tab = open_page()
  wait(9s)
  tab.click("Wash them to see what was planted")
  wait(1s)
  expect tab.texts(css(".washing li"))
    == ["72 red, grown to about 85 g", "58 gold, grown to about 180 g"]
  light = List.filled_by(8, i => tab.color_at(css("canvas"), 200.0 + 5.0 * F64(i), 380.0))
  heavy = List.filled_by(8, i => tab.color_at(css("canvas"), 640.0 + 5.0 * F64(i), 380.0))
  expect light.has(TestColor { r: 0xd2, g: 0x60, b: 0x4f, a: 255 })
  expect heavy.has(TestColor { r: 0xec, g: 0xc4, b: 0x60, a: 255 })
}
