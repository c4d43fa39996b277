import test_tabs { BrowserTab, css }
import ./helpers { ground, open_page, readme_example, weigh }

with test_tabs

fn caption_at(tab: BrowserTab, x: F64, y: F64) -> List<Text> {
  tab.point_at(css("canvas"), x, y)
  tab.texts(css(".caption"))
}

fn x_in_example(grams: F64) -> F64 { (grams - 4.2) * 880.0 / 693.6 }

test "pointing names a potato inside its bin, a stray's root, and a root that has become fleeting" {
  tab = open_page()
  weigh(tab, readme_example)
  tab.type("Bin width", "2000")
  expect tab.texts(css(".slots b")) == ["20 g", "0 g"]
  expect caption_at(tab, x_in_example(210.0), ground - 12.0)
    == ["211 g, in the bin from 200 g to under 220 g."]
  expect caption_at(tab, x_in_example(640.0), 480.0)
    == ["A stray peak near 640 g. It lasts to a smoothing of 140 g."]
  tab.press_in("Range of smoothing", "end")
  expect tab.texts(css(".sizes li")) == ["130 g 14 potatoes"]
  expect caption_at(tab, x_in_example(186.0), 480.0)
    == ["A fleeting peak near 174 g. It lasts to a smoothing of 45 g."]
}
