// Moving and canceling firings on the timeline.
import test_tabs { css, wait }
import ./steps { console_after, grab_at, open_console, point_at_minute, run_until, text_of }

with test_tabs

const proposed = "Proposed firing time"

test "a dragged proposal follows the pointer, and stops short of a protected observation" {
  tab = open_console()
  grab_at(tab, 107.0)
  point_at_minute(tab, 87.0)
  expect text_of(tab, ".headline") == "01:22–01:32" and text_of(tab, ".spoils") == "Pleiades"

  // Shackleton is protected from 00:52 to 01:12.
  point_at_minute(tab, 55.0)
  expect text_of(tab, ".headline") == "00:42–00:52"
  tab.pointer_up()
  point_at_minute(tab, 20.0)
  tab.click("Accept")
  expect text_of(tab, ".accepted") == "00:42"
}

test "a drag goes on as its tag changes lines to pass another" {
  tab = console_after(["Accept"])
  grab_at(tab, 205.2)
  tab.pointer_up()
  wait(1s)
  grab_at(tab, 107.0)
  point_at_minute(tab, 185.0)
  expect text_of(tab, ".accepted") == "03:00 | 03:20"
  point_at_minute(tab, 225.0)
  tab.pointer_up()
  expect text_of(tab, ".accepted") == "03:40 | 03:20"
}

test "Escape puts a dragged firing back" {
  tab = console_after(["Accept"])
  grab_at(tab, 104.0)
  point_at_minute(tab, 44.0)
  expect text_of(tab, ".accepted") == "00:42"
  tab.press("escape")
  point_at_minute(tab, 20.0)
  tab.pointer_up()
  expect text_of(tab, ".accepted") == "01:42"
}

test "a proposal that's accepted in the middle of a drag doesn't hand the drag to the next one" {
  tab = open_console()
  grab_at(tab, 107.0)
  tab.press("a")
  point_at_minute(tab, 108.0)
  tab.pointer_up()
  expect text_of(tab, ".accepted") == "01:42" and text_of(tab, ".headline") == "04:58–05:08"
}

test "what a shortcut does in the middle of a drag isn't changed by the rest of the drag" {
  set_time_limit(120s)
  tab = open_console()
  grab_at(tab, 107.0)
  tab.press(each("a", "s", "n", "r"))
  (firings, clock) = (text_of(tab, ".firing"), text_of(tab, ".run"))
  point_at_minute(tab, 110.0)
  tab.pointer_up()
  expect text_of(tab, ".firing") == firings and text_of(tab, ".run") == clock
}

test "the keys move a firing, and pause the clock" {
  tab = console_after(["Run"])
  tab.press_in(proposed, "left")
  tab.press_in(proposed, "shift+left")
  expect text_of(tab, ".headline") == "01:31–01:41" and tab.is_visible("Run")
  tab.press_in(proposed, "end")
  expect tab.attribute(proposed, "aria-valuetext") == "02:34–02:44"
}

test "Up moves a proposal later, and Backspace and Delete skip it" {
  tab = open_console()
  tab.press_in(proposed, "up")
  expect text_of(tab, ".headline") == "01:43–01:53"
  tab.press("backspace")
  expect text_of(tab, ".headline") == "02:28–02:38"
  tab.press("delete")
  expect text_of(tab, ".headline") == "You skipped the last gap"
}

test "canceling a firing brings its proposal back, and leaves the later one" {
  tab = console_after(["Accept", "Accept", "Cancel the firing at 01:42"])
  expect text_of(tab, ".accepted") == "04:58" and text_of(tab, ".headline") == "01:42–01:52"
  tab.press_in("Time of firing 1", "delete")
  expect tab.count(css(".accepted")) == 0
}

// The button passes to the next firing, and stays under the pointer if the two are side by side.
test "a double click cancels only one firing" {
  tab = console_after(["Accept", "Accept"])
  tab.double_click("Cancel the firing at 01:42")
  expect text_of(tab, ".accepted") == "04:58"
}

test "moving or canceling a later firing leaves the earlier one, the protection and the failed wheel" {
  tab = console_after(["Fail wheel A", "Protect Copernicus", "Add a firing"])
  tab.press_in(proposed, "home")
  tab.click("Accept")
  expect text_of(tab, ".accepted") == "00:00 | 00:38"
  tab.press_in("Time of firing 2", "right")
  expect text_of(tab, ".accepted") == "00:00 | 00:39"
  tab.click("Cancel the firing at 00:39")
  expect text_of(tab, ".accepted") == "00:00"
  expect tab.count(css(".keep-out")) == 9 and text_of(tab, ".failure") == "A failed"
}

test "adding, moving or canceling a later firing leaves the answer to this proposal alone" {
  tab = console_after(["Accept", "Accept", "Cancel the firing at 01:42", "Earlier"])
  tab.press_in("Time of firing 1", "right")
  expect text_of(tab, ".accepted") == "04:59" and text_of(tab, ".headline") == "01:37–01:47"
  tab.click("Skip")
  tab.click("Cancel the firing at 04:59")
  expect text_of(tab, ".headline") == "02:28–02:38"
  grab_at(tab, 205.2)
  tab.pointer_up()
  expect text_of(tab, ".accepted") == "03:20" and text_of(tab, ".headline") == "02:28–02:38"
}

test "a firing that has begun can't be moved or canceled" {
  tab = console_after(["Add a firing"])
  expect tab.is_visible("Cancel the firing at 00:00") and tab.is_visible("Time of firing 1")
  run_until(tab, "00:01")
  expect not tab.is_visible("Cancel the firing at 00:00") and not tab.is_visible("Time of firing 1")
}

test "an observation can't be protected over an accepted firing, and a proposal gets out of its way" {
  tab = console_after(["Earlier"])
  expect text_of(tab, ".spoils") == "Pleiades"
  tab.click("Protect Pleiades")
  expect text_of(tab, ".headline") == "01:42–01:52"
  tab.click("Protect Pleiades")
  tab.click("Earlier")
  tab.click("Accept")
  tab.click("Protect Pleiades")
  expect tab.attribute("Protect Pleiades", "aria-pressed") == "false"
  expect tab.has_text(css("body"), "Pleiades can't be protected while a firing overlaps it.")
}

test "a firing that's moved past the limit is shown as called off" {
  tab = console_after(["Accept"])
  for _ in 0..3 { tab.press_in("Time of firing 1", "shift+right") }
  expect text_of(tab, ".called-off") == "02:38"
  expect text_of(tab, ".limit-flag") == "A at limit 02:35"
}
