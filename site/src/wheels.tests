// The wheels' dials, the arrows of their momentum, and failing one.
import test_tabs { css }
import ./steps { console_after, open_console, run_until, text_of }

with test_tabs

// The shift starts with momentum (2600, 1200, 2400) and the camera pointing down the y axis. Along
// the craft's axes that's (-1200, 2600, 2400), and each wheel has a quarter of z and half its own
// axis.
test "the dials show each wheel's share of the momentum" {
  tab = open_console()
  expect text_of(tab, ".rpm") == "0 | 1,900 | 1,200 | -700"
  expect text_of(tab, ".momentum dd") == "26.4 N·m·s | 26.4 N·m·s | 0.0 N·m·s"

  // 1,900 rpm is 44.3 degrees round the dial.
  expect tab.attribute(css(".wheel-b .level"), "d") == "M 0.0 -44.0 A 44 44 0 0 1 30.7 -31.5 "
}

test "the arrows add up to the total" {
  tab = open_console()
  expect tab.attribute(css(".tip"), "cx") == "18.2" and tab.attribute(css(".tip"), "cy") == "-8.4"

  // The arrows are drawn along the craft's axes, and then turned by its heading.
  expect tab.attribute(css(".momentum g"), "transform") == "rotate(-270)"
  expect tab.attribute(css(".arrow.wheel-d"), "x2") == "-8.4"
  expect tab.attribute(css(".arrow.wheel-d"), "y2") == "-18.2"
}

// 74 sunlit minutes bring the momentum to (5856, 2680, 5064).
test "a turn in the shadow moves momentum into the body, and the total holds" {
  set_time_limit(120s)
  tab = open_console()
  run_until(tab, "01:15")
  expect text_of(tab, ".total dd") == "57.9 N·m·s"
  speeds = text_of(tab, ".rpm")

  // The craft turns 29 degrees in this minute.
  run_until(tab, "01:19")
  expect text_of(tab, ".momentum dd") == "57.9 N·m·s | 45.6 N·m·s | 32.8 N·m·s"
  expect text_of(tab, ".rpm") != speeds
  expect tab.has_text(css(".momentum"), "the total holds")
}

test "a failed wheel runs down, and no second one can be failed" {
  tab = console_after(["Fail wheel B"])
  expect text_of(tab, ".dead") == "Failed" and tab.is_disabled("Fail wheel A")
  expect text_of(tab, ".failure") == "B failed"
  run_until(tab, "00:01")
  expect text_of(tab, ".wheel-b .rpm") == "1,520"
  run_until(tab, "00:35")
  expect text_of(tab, ".wheel-b .rpm") == "0"
}
