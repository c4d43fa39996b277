import random
import test_tabs { css }
import ./helpers { open_page, two_heaps, weigh }

with test_tabs

test "her own weights replace the sample" {
  tab = open_page()
  tab.type("Range of smoothing", "2")
  weigh(tab, two_heaps)
  expect tab.count(css("dialog")) == 0
  expect tab.texts(css(".story")) == ["12 potatoes. Your own harvest."]
  expect tab.count(css(".sacks [aria-pressed=true]")) == 0

  // Their standard deviation is 39.9 g, and 39.9 g ÷ 12^0.2 is 24.3 g.
  expect tab.texts(css(".range b")) == ["0.7 g to 25 g"]
  expect tab.is_visible("It looks like two sizes")
  expect tab.texts(css(".sizes li")) == ["110 g 7 potatoes", "189 g 5 potatoes"]
}

test "a mistake is named, and nothing goes on the belt until it's mended" {
  tab = open_page()
  tab.click("Weigh your own")
  expect tab.is_disabled("Tip them on the belt")
  tab.type("Weights in grams", "90 1o5")
  expect tab.texts(css(".reading")) == ["“1o5” isn't a weight in grams."]
  expect tab.is_disabled("Tip them on the belt")
  tab.type("Weights in grams", "105 90.5")
  expect tab.texts(css(".reading")) == ["2 potatoes, from 90.5 g to 105 g."]
  expect tab.is_enabled("Tip them on the belt")
}

test "a numbered list that was saved stays as she typed it, and can't be tipped on the belt" {
  typed = "1. 148\n2. 152\n3. 139\n4. 161\n5. 150\n6. 144\n7. 156\n8. 149"
  tab = open_page()
  tab.store(:local, "weights", "\"{typed.replace("\n", "\\n")}\"")
  tab.reload()
  tab.click("Weigh your own")
  expect tab.value("Weights in grams") == typed
  expect tab.texts(css(".reading"))
    == ["These lines look numbered. Take out the line numbers, and leave only the weights."]
  expect tab.is_disabled("Tip them on the belt")
}

test "a half-typed list outlasts Escape and a reload" {
  tab = open_page()
  tab.click("Weigh your own")
  tab.type("Weights in grams", "90 10")
  tab.press("escape")
  expect tab.has_text(css(".story"), "130 potatoes.")
  tab.reload()
  tab.click("Weigh your own")
  expect tab.value("Weights in grams") == "90 10"
}

test "a dialog that was left open doesn't erase what's been weighed in another tab" {
  set_time_limit(120s)
  (left_open, other) = (open_page(), open_page())
  left_open.click("Weigh your own")
  weigh(other, "90 91 92")
  left_open.press_in("Weights in grams", "end")
  left_open.paste("Weights in grams", " 93")
  other.reload()
  other.click("Weigh your own")
  expect other.value("Weights in grams") == "90 91 92 93"
}

test "a tab that slept through another's changes has them when she comes back" {
  tab = open_page()
  tab.click("Weigh your own")
  tab.type("Weights in grams", "90")
  tab.hide()
  tab.store(:local, "weights", `"90 91"`, is_heard: false)
  tab.show()
  expect tab.value("Weights in grams") == "90 91"
}

type Step = paste | add_file | reopen | reload

test "whatever she does in whichever tab, each shows every weight that she has added" {
  set_time_limit(120s)
  tabs = [open_page(), open_page()]
  for tab in tabs {
    tab.set_reduced_motion(true)
    tab.click("Weigh your own")
  }

  var rng = random.new(1), added = List<Text>()
  for turn in 1..=24 {
    (tab, weight) = (tabs[rng.below(2)], "{turn}")
    match Step.all[rng.below(Step.all.size)] {
      :paste => {
        tab.press_in("Weights in grams", "ctrl+end")
        tab.paste("Weights in grams", " {weight}")
        added.push(weight)
      }
      :add_file => {
        tab.add_file("{turn}.txt", "text/plain", weight)
        tab.type(css("input[type=file]"), "{turn}.txt")
        added.push(weight)
      }
      :reopen => {
        tab.click("Close")
        tab.click("Weigh your own")
      }
      :reload => {
        tab.reload()
        tab.click("Weigh your own")
      }
    }

    for shown in tabs {
      expect shown.value("Weights in grams").words().list().join(" ") == added.join(" ")
    }
  }
}

test "weights can be sorted even if they can't be saved" {
  tab = open_page()
  tab.set_storage_full(true)
  weigh(tab, two_heaps)
  expect tab.texts(css(".story")) == ["12 potatoes. Your own harvest."]
}

test "a list that can't be saved lasts for as long as the page is open" {
  tab = open_page()
  weigh(tab, "90")
  tab.set_storage_full(true)
  weigh(tab, two_heaps)
  tab.hide()
  tab.show()
  tab.click("Weigh your own")
  expect tab.value("Weights in grams") == two_heaps
}

test "a file adds to the list, unless it isn't text" {
  tab = open_page()
  tab.add_file("crop.csv", "text/csv", "\u{feff}80\r\n95\r\n120\r\n")
  tab.add_file("photo.txt", "text/plain", [255, 216, 255])
  tab.click("Weigh your own")
  tab.type("Weights in grams", "7")
  tab.type(css("input[type=file]"), "crop.csv")
  expect tab.texts(css(".reading")) == ["4 potatoes, from 7 g to 120 g."]
  tab.type(css("input[type=file]"), "photo.txt")
  expect tab.texts(css(".reading")) == ["That file isn't plain text."]
}
