import test_tabs { BrowserTab, css }
import ./helpers { chosen_ruler, end_range_at, open_page, readme_example, weigh }
import ./rules/harvests { three_sizes, two_sizes, two_sizes_and_a_giant }
import ./rules/sacks { Sack }

with test_tabs

fn tiles(tab: BrowserTab) -> List<Text> { tab.texts(css(".sizes li")) }

fn counts(tab: BrowserTab) -> List<Text> { tab.texts(css(".sizes small")) }

fn dividing(tab: BrowserTab) -> List<Text> { tab.texts(css(".verdict .divide")) }

test "the example in README.md is two sizes and a stray, however wide the bins are" {
  tab = open_page()
  weigh(tab, readme_example)
  verdict: List<Text> = [
    "Measured by grams",
    "It looks like two sizes",
    "79 g 7 potatoes 186 g 6 potatoes",
    "Divide them at 137 g.",
    "A potato of that weight goes in the heavier bag.",
    "Sturdy peaks near 79 g and 186 g last from 4 g to 36 g of smoothing.",
    "The peak near 640 g lasts, but it's a stray, with just 1 potato.",
  ]
  expect tab.texts(css(".verdict > *")) == verdict
  tab.type("Bin width", "2000")
  expect tab.texts(css(".dial b")) == ["20 g", "0 g", "4 g to 36 g"]
  expect tab.texts(css(".humps")) == ["These slots make 3 humps, and 2 have sturdy roots."]
  tab.type("Bin width", "20000")
  expect tab.texts(css(".dial b")) == ["200 g", "0 g", "4 g to 36 g"]
  expect tab.texts(css(".humps"))
    == ["These slots make 2 humps, and 1 has a sturdy root. They hide 1 sturdy peak."]
  expect tab.texts(css(".verdict > *")) == verdict
}

test "the humps change with the slots, and the verdict doesn't" {
  tab = open_page()
  verdict: List<Text> = [
    "Measured by grams",
    "It looks like two sizes",
    "88 g 76 potatoes 172 g 54 potatoes",
    "Divide them at 136 g.",
    "A potato of that weight goes in the heavier bag.",
    "Sturdy peaks near 88 g and 172 g last from 1.2 g to 20 g of smoothing.",
  ]
  expect tab.texts(css(".verdict > *")) == verdict
  expect tab.texts(css(".humps")) == ["These slots make 5 humps, and 2 have sturdy roots."]
  tab.type("Bin width", "6800")
  tab.type("Starting point", "4900")
  expect tab.texts(css(".humps"))
    == ["These slots make 1 hump, and 1 has a sturdy root. They hide 1 sturdy peak."]
  expect tab.texts(css(".verdict > *")) == verdict
}

test "one giant is a stray, and not a second size" {
  tab = open_page()
  tab.click("Prize patch")
  expect tab.is_visible("It looks like one size")
  expect tab.texts(css(".verdict p"))
    .has("The peak near 430 g lasts, but it's a stray, with just 1 potato.")
}

test "one potato isn't a size" {
  tab = open_page()
  weigh(tab, "120")
  expect tab.is_visible("No sturdy peak")
  expect tab.texts(css(".humps")) == ["These slots make 1 hump, and none has a sturdy root."]
}

test "four giants and one tiny potato are two strays beside two sizes, by either ruler" {
  set_time_limit(120s)
  tab = open_page()
  weigh(tab, "5 {"400 ".repeat(40)}{"500 ".repeat(6)}{"1800 ".repeat(4)}")
  for (ruler, figure) in [("By grams", 470), ("By proportion", 450)] {
    tab.click(ruler)
    expect counts(tab) == ["40 potatoes", "6 potatoes"]
    expect tab.texts(css(".verdict p"))[1]
      == "2 peaks last but are strays, with under 5 potatoes each."
    expect dividing(tab) == ["Divide them at {figure} g."]
  }
}

test "five giants are a size, by either ruler" {
  set_time_limit(120s)
  tab = open_page()
  weigh(tab, "{"100 ".repeat(40)}{"200 ".repeat(6)}{"1800 ".repeat(5)}")
  for (ruler, light, heavy) in [("By grams", 170, 1000), ("By proportion", 150, 600)] {
    tab.click(ruler)
    expect tab.is_visible("It looks like three sizes")
    expect counts(tab) == ["40 potatoes", "6 potatoes", "5 potatoes"]
    expect dividing(tab) == ["Divide them at {light} g and {heavy} g."]
  }
}

test "four sturdy peaks are counted, and have no tiles" {
  set_time_limit(120s)
  tab = open_page()
  weigh(tab, "100 200 300 400 ".repeat(10))
  end_range_at(tab, "20 g")
  expect tab.texts(css(".verdict h2")) == ["4 sturdy peaks"] and tiles(tab).is_empty()
}

test "the verdict says where to divide, by either ruler, and the slots don't move it" {
  set_time_limit(120s)
  tab = open_page()
  weigh(tab, two_sizes)
  expect dividing(tab) == ["Divide them at 150 g."]
  tab.click("Jiggle")
  expect dividing(tab) == ["Divide them at 150 g."]
  tab.click("By proportion")
  expect dividing(tab) == ["Divide them at 141 g."]
}

test "the verdict and the legend say which bag takes a potato of exactly the dividing weight" {
  set_time_limit(120s)
  tab = open_page()
  weigh(tab, "59 79 86 89 94 105 106 134 152 154 162 180 184 189")
  expect counts(tab) == ["7 potatoes"; 2]
  expect dividing(tab) == ["Divide them at 134 g."]
  expect tab.texts(css(".verdict .tie")) == ["A potato of that weight goes in the heavier bag."]
  expect tab.has_text(css(".legend"), "exactly that weight goes in the heavier bag")
  weigh(tab, three_sizes)
  tab.click("By proportion")
  expect tab.texts(css(".verdict .tie")) == ["A potato of such a weight goes in the heavier bag."]
  weigh(tab, "150 ".repeat(6))
  expect dividing(tab).is_empty() and tab.count(css(".verdict .tie")) == 0
}

test "where to divide follows the range, the ruler and the harvest" {
  set_time_limit(120s)
  tab = open_page()
  weigh(tab, three_sizes)
  expect dividing(tab) == ["Divide them at 201 g."]
  end_range_at(tab, "20 g")
  expect dividing(tab) == ["Divide them at 66 g and 184 g."]
  tab.click("By proportion")
  expect dividing(tab) == ["Divide them at 55 g and 174 g."]
  expect counts(tab) == ["28 potatoes"; 3]
  tab.click("By grams")
  weigh(tab, "100 200 300 400 ".repeat(10))
  end_range_at(tab, "20 g")
  expect dividing(tab) == ["Divide them at 150 g, 250 g and 350 g."]
  weigh(tab, "100 200 300 400 500 ".repeat(10))
  end_range_at(tab, "20 g")
  expect tab.is_visible("5 sturdy peaks") and dividing(tab).is_empty()
}

test "the bags can call for a dividing weight in tenths of a gram" {
  tab = open_page()
  weigh(tab, "82 85 87 96 102 115 122 148 151 151 160 165 173 209")
  expect tiles(tab) == ["108 g 7 potatoes", "147 g 7 potatoes"]
  expect dividing(tab) == ["Divide them at 122.1 g."]
}

fn opinion(tab: BrowserTab) -> List<Text> { tab.texts(css(".opinion p")) }

test "when the rulers disagree, there's a second opinion, whose button gives that verdict" {
  set_time_limit(120s)
  tab = open_page()
  weigh(tab, three_sizes)
  expect counts(tab) == ["56 potatoes", "28 potatoes"]
  expect opinion(tab) == ["By proportion, it looks like three sizes"]
  tab.click("Switch to proportion")
  expect chosen_ruler(tab) == ["By proportion"] and tab.is_visible("It looks like three sizes")
  expect counts(tab) == ["28 potatoes"; 3]
  expect opinion(tab) == ["By grams, it looks like two sizes"]
  tab.click("Switch to grams")
  expect tab.is_visible("It looks like two sizes")
}

test "the second opinion is at its own suggested range, and is weighed against what's shown" {
  set_time_limit(120s)
  tab = open_page()
  weigh(tab, two_sizes_and_a_giant)
  expect opinion(tab).is_empty()
  tab.click("By proportion")
  expect opinion(tab).is_empty()
  tab.press_in("Range of smoothing", "end")
  expect tab.is_visible("It looks like one size")
  expect opinion(tab) == ["By grams, it looks like two sizes"]
  tab.click("Switch to grams")
  expect tab.is_visible("It looks like two sizes") and opinion(tab).is_empty()
}

test "whatever the sack and the range, the second opinion is the verdict that she then gets" {
  set_time_limit(120s)
  tab = open_page()
  for turn, sack in Sack.all {
    tab.click(sack.label)
    for key in ["home", "end"] {
      tab.press_in("Range of smoothing", key)
      (before, promised) = (tab.texts(css(".verdict h2"))[0], opinion(tab))
      other = if chosen_ruler(tab) == ["By grams"] { "By proportion" } else { "By grams" }
      tab.click(other)
      after = tab.texts(css(".verdict h2"))[0]
      expect promised.size == (if after == before { 0 } else { 1 })
      expect promised.all(line => line.starts_with(other) and line.ends_with(after.lower_ascii()))
    }

    if turn % 2 == 0 { tab.click("By proportion") } else { tab.click("By grams") }
  }
}

test "Mixed bed is two sizes by grams, and three by proportion" {
  tab = open_page()
  tab.click("Mixed bed")
  expect tab.is_visible("It looks like two sizes") and tab.has_text(css(".story"), "120 potatoes.")
  tab.click("Switch to proportion")
  expect tab.is_visible("It looks like three sizes")
}
