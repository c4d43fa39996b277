import test_tabs { css }
import ./helpers { doublings, end_range_at, open_page, two_heaps, weigh }

with test_tabs

test "a sketch shows its own setting's piles, and sets the slots" {
  tab = open_page()
  weigh(tab, two_heaps)

  // With boundaries at 90 g, 110 g and so on, the piles are 2, 5, 0, 0, 1 and 4.
  sketch = ".trials button:nth-of-type(10)"
  expect tab.texts(css(sketch)) == ["2 humps 20 g bins from 10 g"]
  heights = List.filled_by(
    6,
    i => tab.attribute(css("{sketch} rect:nth-of-type({i + 1})"), "height") else "?",
  )
  expect heights == ["2", "5", "0", "0", "1", "4"]
  expect tab.count(css("{sketch} .rooted")) == 2
  tab.click(css(sketch))
  expect tab.texts(css(".slots b")) == ["20 g", "10 g"]
  expect tab.value("Starting point") == "1000"
}

test "the sentence over the sketches counts the settings in which each sturdy peak keeps a hump" {
  tab = open_page()
  weigh(tab, two_heaps)

  // The 3 g bins keep all six clumps apart, and even the 40 g bins have a dip in the middle.
  expect tab.texts(css(".gallery > p")) == [
    "They make 2 to 6 humps. The sturdy peak near 110 g keeps a hump in 12 of them. The one near 189 g keeps a hump in 12 of them. Gold humps have sturdy roots. Pick a setting to try it.",
  ]
}

test "a setting that hides a peak doesn't count for it" {
  tab = open_page()
  expect tab.count(css(".trials b", text: "1 hump")) == 2
  expect tab.texts(css(".gallery > p"))[0]
    .contains("88 g keeps a hump in 12 of them. The one near 172 g keeps a hump in 10 of")
}

test "the sentence over the sketches names four sturdy peaks, but not five" {
  set_time_limit(120s)
  tab = open_page()
  weigh(tab, "100 200 300 400 ".repeat(10))
  end_range_at(tab, "20 g")
  sentence = tab.texts(css(".gallery > p"))[0]
  expect [100, 200, 300, 400].all(name => sentence.contains("near {name} g keeps a hump"))
  weigh(tab, "100 200 300 400 500 ".repeat(10))
  end_range_at(tab, "20 g")
  expect tab.texts(css(".gallery > p"))
    == ["They make 1 to 5 humps. Gold humps have sturdy roots. Pick a setting to try it."]
}

test "by proportion, a sketch's bins are equally long, and it sets the slots" {
  tab = open_page()
  weigh(tab, doublings)
  tab.click("By proportion")

  // From 12.5 g to 50 g, 200 g and 800 g, the bins are each a third of the ruler.
  sketch = ".trials button:nth-of-type(12)"
  expect tab.texts(css(sketch)) == ["2 humps 300% bins from 200 g"]
  for i, count in ["8", "1", "5"] {
    rect = css("{sketch} rect:nth-of-type({i + 1})")
    expect tab.attribute(rect, "height") == count
    expect tab.attribute(rect, "x")?.to_float()?.is_near((0.5 + 2.0 * F64(i)) / 0.06, 0.01) == true
    expect tab.attribute(rect, "width")?.to_float()?.is_near(33.33, 0.01) == true
  }

  tab.click(css(sketch))
  expect tab.texts(css(".slots b")) == ["300%", "200 g"]
  tab.click("Jiggle")
  expect tab.texts(css(".slots b"))[0] != "300%" and tab.texts(css(".slots b"))[0].ends_with("%")
}
