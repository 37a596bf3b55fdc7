// Running the clock, and where it holds.
import test_tabs { css, open_tab, wait }
import ./steps { console_after, open_console, text_of }

with test_tabs

test "the clock runs at the chosen pace, and stops when it's paused" {
  tab = open_tab("/")
  wait(1s)
  expect tab.texts(css(".time")) == ["00:00"]
  tab.click("Run")
  wait(2050ms)
  expect tab.texts(css(".time")) == ["00:20"]
  tab.click("Fast")
  wait(1s)
  tab.click("Pause")
  wait(1s)
  expect tab.texts(css(".time")) == ["01:00"]
}

// Slow is three minutes a second, so these waits end partway through 00:04, 00:05 and 00:10.
test "at Slow, a firing burns for five minutes and settles for five" {
  tab = console_after(["Add a firing", "Slow", "Run"])
  wait(1550ms)
  expect text_of(tab, ".time") == "00:04" and text_of(tab, ".doing") == "Firing thrusters"
  expect tab.is_visible("The thrusters are carrying momentum away.")
  wait(350ms)
  expect text_of(tab, ".time") == "00:05" and text_of(tab, ".doing") == "Settling after the burn"
  wait(1650ms)
  expect text_of(tab, ".time") == "00:10" and text_of(tab, ".doing") == "Turning"
  expect text_of(tab, ".totals .fuel") == "31.2 g"
}

test "the clock holds at a proposal, and runs on when it's accepted" {
  tab = console_after(["Fast", "Run"])
  wait(5s)
  expect text_of(tab, ".time") == "01:42"
  expect tab.is_visible("The clock is holding for your answer")
  expect tab.is_visible("Holding for your answer")
  tab.click("Normal")
  tab.click("Accept")
  wait(200ms)
  expect text_of(tab, ".doing") == "Firing thrusters" and tab.count(css(".plume")) == 1
  wait(1s)
  expect text_of(tab, ".totals .fuel") == "48.6 g" and tab.is_visible("Orbit nudged 144 m")
}

test "a double click on Next decision stops at the warning" {
  tab = console_after(["Skip", "Skip"])
  tab.double_click("Next decision")
  expect text_of(tab, ".time") == "02:35"
}

test "the timeline stays put when the clock begins to hold" {
  set_time_limit(120s)
  tab = open_console()
  top = tab.bounding_box(css(".hours")).y - tab.bounding_box(css(".timeline")).y
  tab.click("Next decision")
  expect tab.is_visible("Holding for your answer")
  expect tab.bounding_box(css(".hours")).y - tab.bounding_box(css(".timeline")).y == top
}
