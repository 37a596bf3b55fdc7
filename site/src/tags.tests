// Reads back where the firings' tags are drawn.
import random
import test_tabs { BrowserTab, css, wait }
import ./steps { are_apart, click_each, is_within, open_console, text_of }

with test_tabs

test "the first of two firings that are back to back can be read, and canceled with one click" {
  set_time_limit(120s)
  tab = open_console()
  tab.resize(each(1280, 360), 800)
  click_each(tab, ["The long stare", "Fail wheel D", "Accept", "Accept", "Accept"])
  expect text_of(tab, ".tag") == "00:34 | 02:30 | 02:40"
  expect are_apart(tab.bounding_boxes(css(".tag")))
  tab.click("Cancel the firing at 02:30")
  expect text_of(tab, ".accepted") == "00:34 | 02:40"
}

test "Fire can be pressed four times, and it and all four tags stay in view" {
  set_time_limit(120s)
  tab = open_console()
  tab.resize(each(1280, 360), 800)
  tab.hover("Add a firing")
  button = tab.bounding_box("Add a firing")
  for _ in 0..4 {
    tab.point_at("Add a firing", button.width / 2.0, button.height / 2.0)
    tab.pointer_down()
    tab.pointer_up()
    wait(1s)
  }

  expect text_of(tab, ".accepted") == "00:00 | 00:10 | 00:20 | 00:30"
  expect tab.count(css(".accepted button")) == 4 and tab.bounding_box("Add a firing") == button
  boxes = tab.bounding_boxes(css(".add, .accepted .tag"))
  scroller = tab.bounding_box(css("#timeline-scroller"))
  expect are_apart(boxes) and boxes.all(box => is_within(box, scroller))
}

fn expect_plain_view(tab: BrowserTab) {
  (tags, bands) = (tab.bounding_boxes(css(".tag")), tab.bounding_boxes(css(".firing")))
  expect are_apart(tags + [tab.bounding_box("Add a firing")])
  expect not tab.overflows_horizontally(css(".tag")) and not tab.overflows_horizontally(css("html"))

  // Scrolling sideways is only for a timeline that doesn't fit.
  (scroller, row) = (tab.bounding_box(css("#timeline-scroller")), tab.bounding_box(css("#firings")))
  expect tags.all(tag => tag.x >= row.x and tag.y + tag.height <= row.y + row.height)
  if scroller.width > row.width { expect tags.all(tag => is_within(tag, scroller)) }

  // Each firing's band comes down to its own tag and, unless there's a crowd, meets no other.
  for index, band in bands {
    expect band.overlaps(tags[index])
    if tags.size <= 7 { expect tags.count(tag => band.overlaps(tag)) == 1 }
  }
}

// Home and End pack the firings together, at either end of the shift or behind an accepted one.
test "every tag is in plain view, whatever is done to the firings" {
  set_time_limit(240s)
  tab = open_console()
  (width, mission) = each((1280, "First watch"), (1060, "Landing sites"), (360, "The long stare"))
  tab.resize(width, 800)
  tab.click(mission)
  var rng = random.new(width)
  for _ in 0..40 {
    accepted = tab.count(css(".accepted"))
    key = ["home", "end", "end", "shift+left", "shift+right", "right"][rng.below(6)]
    match rng.below(6) {
      0 | 1 if tab.is_visible("Accept") => {
        tab.press_in("Proposed firing time", key)
        expect_plain_view(tab)
        tab.press("a")
      }
      2 | 3 | 4 if accepted > 0 => tab.press_in("Time of firing {1 + rng.below(accepted)}", key)
      else => tab.press_in("Add a firing", "enter")
    }

    expect_plain_view(tab)
  }
}

test "four firings back to back are in plain view at the very end of the shift" {
  set_time_limit(120s)
  tab = open_console()
  tab.resize(each(1060, 360), 800)
  tab.click("Landing sites")
  for number in 1..=4 {
    tab.press_in("Add a firing", "enter")
    tab.press_in("Time of firing {number}", "end")
  }

  expect text_of(tab, ".accepted") == "11:50 | 11:40 | 11:30 | 11:20"
  expect_plain_view(tab)
  tab.click("Cancel the firing at 11:50")
  expect text_of(tab, ".accepted") == "11:40 | 11:30 | 11:20"
}

test "a crowd of firings leaves each tag in plain view" {
  set_time_limit(120s)
  tab = open_console()
  tab.resize(360, 800)
  click_each(tab, ["Protect Shackleton", "Protect Plato"])
  for _ in 0..16 { tab.press_in("Add a firing", "enter") }
  expect tab.texts(css(".accepted")).last() == "02:30"
  expect_plain_view(tab)
}
