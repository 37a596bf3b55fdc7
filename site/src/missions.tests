import test_tabs { css, wait }
import ./steps { answer_to_the_end, console_after, open_console, run_until, text_of }

with test_tabs

test "the console says when there's no gap, and stops the clock for it" {
  tab = console_after(["The long stare", "Accept", "Run", "Accept"])
  expect text_of(tab, ".headline") == "No gap before the limit"
  expect text_of(tab, ".reason").contains("reaches its limit at 06:10.")
  expect tab.is_visible("Run") and not tab.is_visible("Accept")

  // The trainee can still choose to run on.
  tab.click("Run")
  wait(1s)
  expect tab.is_visible("Pause")
}

// The second alarm comes before its limit because Nobile is protected from 05:04, and the last
// because a firing has to end by 12:00.
test "a running clock stops as the last gap before each limit goes by, right to the end" {
  tab = console_after(["Landing sites", "Fast"])
  for (stop, limit) in [
    ("02:00", "02:00"), ("04:55", "05:01"), ("08:38", "08:38"), ("11:51", "11:55"),
  ] {
    tab.click("Run")
    for _ in 0..12 {
      while tab.is_visible("Skip") { tab.click("Skip") }
      wait(1s)
    }

    expect text_of(tab, ".time") == stop and tab.is_visible("Run")
    expect text_of(tab, ".headline") == "No gap before the limit"
    expect text_of(tab, ".reason").contains("reaches its limit at {limit}.")
  }
}

test "unprotecting one of the observations in the way brings a proposal over it" {
  tab = console_after(["The long stare", "Accept", "Accept"])
  expect text_of(tab, ".answers button")
    == "Impact site | Impact flash | Rising plume | Dust at dawn | Fresh crater"
  tab.click("Unprotect Rising plume")
  expect text_of(tab, ".spoils") == "Rising plume"
}

// Impact site ends at 03:30, but a firing from 03:27 on would run into Impact flash at 03:36.
test "an observation isn't offered once unprotecting it would make no room" {
  tab = console_after([
    "The long stare",
    "Accept",
    "Accept",
    "Unprotect Impact site",
    "Next decision",
    "Protect Impact site",
  ])

  expect text_of(tab, ".time") == "03:26" and tab.is_visible("Unprotect Impact site")
  run_until(tab, "03:27")
  expect text_of(tab, ".answers button")
    == "Impact flash | Rising plume | Dust at dawn | Fresh crater"
}

test "two observations are unprotected together when it takes both to make room" {
  tab = console_after([
    "The long stare",
    "Fail wheel A",
    "Accept",
    "Accept",
    "Unprotect Rising plume",
  ])

  tab.press_in("Proposed firing time", "end")
  tab.click("Next decision")
  tab.click("Protect Rising plume")
  run_until(tab, "05:01")
  expect text_of(tab, ".answers button") == "Rising plume and Dust at dawn"
  tab.click("Unprotect Rising plume and Dust at dawn")
  expect text_of(tab, ".spoils") == "Rising plume, Dust at dawn"
}

test "a gap that's opened after a skip is proposed, and isn't said to have been skipped" {
  tab = console_after(["Landing sites"])
  for _ in 0..3 {
    while tab.is_visible("Skip") { tab.click("Skip") }
    tab.click("Next decision")
  }

  expect text_of(tab, ".time") == "04:55" and text_of(tab, ".headline") == "No gap before the limit"
  tab.click("Unprotect Nobile")

  // It waits for Descartes to end.
  expect text_of(tab, ".headline") == "04:58–05:08"
  tab.click("Next decision")
  expect text_of(tab, ".time") == "04:58" and tab.is_visible("Holding for your answer")
}

test "each mission keeps its shift while another is open" {
  tab = console_after(["Next decision", "Accept", "Run", "Landing sites"])
  wait(1s)
  expect text_of(tab, ".time") == "00:00" and tab.count(css(".accepted")) == 0
  tab.click("Add a firing")
  tab.click("First watch")
  expect text_of(tab, ".time") == "01:42" and text_of(tab, ".accepted") == "01:42"
  tab.click("Landing sites")
  expect text_of(tab, ".time") == "00:00" and text_of(tab, ".accepted") == "00:00"
}

test "starting over asks first, if there's anything to lose" {
  tab = console_after(["Start over"])
  expect not tab.is_visible("Start this shift over?")
  tab.click("Fail wheel A")
  tab.click("Start over")
  expect tab.is_visible("Start this shift over?")
  tab.press("escape")
  expect tab.is_visible("Failed")
  tab.click("Start over")
  tab.click("Throw them away")
  expect not tab.is_visible("Failed")
}

test "the browser asks before a reload throws away a shift, even one in another mission" {
  tab = console_after(["Landing sites"])
  tab.reload()
  expect tab.browser_messages().is_empty()
  tab.click(each("Accept", "Earlier", "Skip", "Next decision", "Fail wheel A", "Protect Plato"))
  if each(false, true) { tab.click("Landing sites") }
  tab.reload()
  expect tab.browser_messages() == ["Leave site?"]
}

test "the browser doesn't ask about a shift that's in the logbook, or has been thrown away" {
  tab = console_after(["Accept", "Landing sites", "First watch", "Start over", "Throw them away"])
  tab.reload()
  answer_to_the_end(tab, "Accept")
  tab.reload()
  expect tab.browser_messages().is_empty()
}

test "the help explains the planner, and Protected lost" {
  tab = console_after(["How it works"])
  expect tab.is_visible("What the planner does") and tab.is_visible("What Protected lost counts")
}

test "the keys in the help do what it says" {
  tab = open_console()
  tab.press("s")
  tab.press("n")
  expect text_of(tab, ".time") == "02:28"
  tab.press("a")
  expect text_of(tab, ".accepted") == "02:28"
  tab.press("r")
  expect tab.is_visible("Pause")
  tab.press("?")
  expect tab.is_visible("Accept the proposal")
  tab.click("Got it")
  expect tab.is_visible("Run") and not tab.is_visible("Accept the proposal")
}
