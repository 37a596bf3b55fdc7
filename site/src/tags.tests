// Reads back where the firings' tags are drawn.
import test_tabs { css, wait }
import ./steps { are_apart, is_within, open_console, text_of }

with test_tabs

test "the first of two firings that are back to back can be read, and canceled with one click" {
  set_time_limit(120s)
  tab = open_console()
  tab.resize(each(1280, 360), 800)
  for label in ["The long stare", "Fail wheel D", "Accept", "Accept", "Accept"] { tab.click(label) }
  expect text_of(tab, ".tag") == "00:34 | 02:30 | 02:40"
  expect are_apart(tab.bounding_boxes(css(".tag")))
  tab.click("Cancel the firing at 02:30")
  expect text_of(tab, ".accepted") == "00:34 | 02:40"
}

test "Fire can be pressed four times, and it and all four tags stay in view" {
  set_time_limit(120s)
  tab = open_console()
  tab.resize(each(1280, 360), 800)
  tab.hover("Add a firing")
  button = tab.bounding_box("Add a firing")
  for _ in 0..4 {
    tab.point_at("Add a firing", button.width / 2.0, button.height / 2.0)
    tab.pointer_down()
    tab.pointer_up()
    wait(1s)
  }

  expect text_of(tab, ".accepted") == "00:00 | 00:10 | 00:20 | 00:30"
  expect tab.count(css(".accepted button")) == 4 and tab.bounding_box("Add a firing") == button
  boxes = tab.bounding_boxes(css(".add, .accepted .tag"))
  scroller = tab.bounding_box(css("#timeline-scroller"))
  expect are_apart(boxes) and boxes.all(box => is_within(box, scroller))
}
