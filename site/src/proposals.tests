// What the console proposes and says of it, and accepting or moving that.
import test_tabs { css }
import ./steps { console_after, open_console, press_each_in, run_until, text_of }

with test_tabs

test "the console proposes a firing, and says what it would cost" {
  tab = open_console()
  expect text_of(tab, ".headline") == "01:42–01:52"
  expect text_of(tab, ".reason") == "Wheel A reaches its limit at 02:35. This heads it off."
  expect text_of(tab, ".costs dd") == "48.6 g | 144 m | No pictures | 06:01"
}

test "a proposal says when a wheel will touch its limit all the same, and no safe mode follows" {
  tab = open_console()
  press_each_in(tab, "Proposed firing time", ["shift+left", "left", "left"])
  tab.click("Next decision")
  expect text_of(tab, ".time") == "01:30"
  tab.click("Fail wheel C")
  expect text_of(tab, ".headline") == "01:41–01:51"
  expect text_of(tab, ".reason")
    == "Without this firing, wheel B reaches its limit at 01:42. "
      + "This heads off safe mode, but wheel B touches its limit at 01:43."

  tab.click("Accept")
  run_until(tab, "01:43")
  expect text_of(tab, ".wheel-b .rpm") == "6,000" and text_of(tab, ".doing") == "Firing thrusters"
  run_until(tab, "01:51")
  expect text_of(tab, ".doing") == "Coasting"
}

test "a proposal begins with \"Without this firing\" just when it gives a second time for a limit" {
  set_time_limit(120s)
  var openings = Set<Text>()
  for failed in ["A", "B", "C", "D"] {
    for accepted in [0, 2, 4] {
      tab = open_console()
      tab.click("Fail wheel {failed}")
      for _ in 0..accepted { tab.press("a") }
      if not tab.is_visible("Accept") { continue }
      for key in ["home", "end"] {
        tab.press_in("Proposed firing time", key)
        (flag, said) = (text_of(tab, ".limit-flag"), text_of(tab, ".reason"))
        opening = if said.contains("touches") { "Without this firing, wheel" } else { "Wheel" }
        expect said.starts_with("{opening} {flag.replace("at limit", "reaches its limit at")}. ")
        openings.add(opening)
      }
    }
  }

  expect openings.size == 2
}

// The shadow begins at 01:14, so the wheels are still empty when that firing ends.
test "a proposal that's moved onto empty wheels doesn't say that it heads off the limit" {
  tab = open_console()
  press_each_in(tab, "Proposed firing time", [
    "shift+left", "shift+left", "shift+left", "right", "right",
  ])

  tab.click("Accept")
  expect text_of(tab, ".accepted") == "01:14"
  expect text_of(tab, ".reason").ends_with("at 06:01. This heads it off.")
  tab.press_in("Proposed firing time", "home")
  expect text_of(tab, ".headline") == "01:24–01:34"
  expect text_of(tab, ".reason").ends_with("at 06:01. This is too early to head it off.")
  expect text_of(tab, ".costs dd").ends_with("06:01")
}

// The shadow lasts from 03:14 to 03:46, and Impact flash is protected from 03:36.
test "the console says so when every gap that's left is too early to help" {
  tab = console_after(["The long stare", "Protect Impact site", "Accept"])
  press_each_in(tab, "Proposed firing time", ["end", "shift+left", "left", "left"])
  tab.click("Accept")
  expect text_of(tab, ".accepted") == "01:12 | 03:14" and text_of(tab, ".headline") == "03:26–03:36"
  expect text_of(tab, ".reason")
    .ends_with("at 06:51. No gap is late enough to head it off. Unprotect a later observation.")
}

// A later firing leaves less in the wheels, so the last gap shows whether any of them helps.
test "the console says that no gap is late enough just when the last one leaves the limit alone" {
  set_time_limit(120s)
  tab = console_after(["The long stare", "Protect Impact site"])
  if each(none, some("B"), some("C")) is some(wheel) { tab.click("Fail wheel {wheel}") }
  while text_of(tab, ".costs dd").contains("No pictures") { tab.click("Accept") }
  tab.press_in("Proposed firing time", "end")
  for _ in 0..each(1, 2, 3) { tab.press_in("Proposed firing time", "shift+left") }
  tab.click("Accept")

  tab.press_in("Proposed firing time", "home")
  said = text_of(tab, ".reason")
  tab.press_in("Proposed firing time", "end")
  is_limit_unmoved = said.contains("limit at {tab.texts(css(".costs dd"))[3]}.")
  expect said.contains("No gap is late enough") == is_limit_unmoved
}

test "a double click answers only one proposal" {
  tab = open_console()
  tab.double_click("Accept")
  expect text_of(tab, ".headline") == "04:58–05:08"
}

test "a proposal that's moved later jumps over a protected observation, and stops at the limit" {
  tab = console_after(["Later"])
  expect text_of(tab, ".headline") == "01:47–01:57"
  expect text_of(tab, ".costs dd").starts_with("51.3 g")

  // Plato is protected from 02:02 to 02:28.
  var times = List<Text>()
  while not tab.is_disabled("Later") {
    tab.click("Later")
    times.push(text_of(tab, ".headline"))
  }

  expect times == ["01:52–02:02", "02:28–02:38", "02:33–02:43", "02:34–02:44"]
  expect text_of(tab, ".spoils") == "Clavius"
}

test "accepting every proposal keeps every picture" {
  tab = console_after(["Accept", "Accept", "Accept"])
  expect text_of(tab, ".headline") == "No limit ahead"
  tab.click("Next decision")
  expect text_of(tab, ".totals dd") == "161.2 g | 18 | 0 | 0"
  expect tab.is_disabled("Run") and tab.is_disabled("Fail wheel A")
}

test "the all clear doesn't say that the wheels stay within a limit that one will touch" {
  tab = console_after(["Fail wheel A", "Accept", "Accept", "Accept", "Accept"])
  tab.press_in("Proposed firing time", "end")
  tab.click("Accept")
  expect text_of(tab, ".headline") == "No safe mode ahead"
  expect text_of(tab, ".reason")
    == "As planned, wheel D touches its limit at 09:23, but no safe mode begins before 12:00."
}
