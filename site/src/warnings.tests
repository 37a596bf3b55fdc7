// The console's warnings that every gap was skipped, or that there's none before the limit.
import test_tabs { BrowserTab, wait }
import ./steps { console_after, run_until, text_of }

with test_tabs

test "skipping every gap brings a warning, which can be taken back" {
  tab = console_after(["Skip"])
  expect text_of(tab, ".headline") == "02:28–02:38"
  tab.click("Skip")
  expect text_of(tab, ".headline") == "You skipped the last gap"
  tab.click("Propose it again")
  expect text_of(tab, ".headline") == "01:42–01:52"
}

test "the console says when there's no gap, and stops the clock for it" {
  tab = console_after(["The long stare", "Accept", "Run", "Accept"])
  expect text_of(tab, ".headline") == "No gap before the limit"
  expect text_of(tab, ".reason").contains("reaches its limit at 06:10.")
  expect tab.is_visible("Run") and not tab.is_visible("Accept")

  // The trainee can still choose to run on.
  tab.click("Run")
  wait(1s)
  expect tab.is_visible("Pause")
}

// The second alarm comes before its limit because Nobile is protected from 05:04, and the last
// because a firing has to end by 12:00.
test "a running clock stops as the last gap before each limit goes by, right to the end" {
  tab = console_after(["Landing sites", "Fast"])
  for (stop, limit) in [
    ("02:00", "02:00"), ("04:55", "05:01"), ("08:38", "08:38"), ("11:51", "11:55"),
  ] {
    tab.click("Run")
    for _ in 0..12 {
      while tab.is_visible("Skip") { tab.click("Skip") }
      wait(1s)
    }

    expect text_of(tab, ".time") == stop and tab.is_visible("Run")
    expect text_of(tab, ".headline") == "No gap before the limit"
    expect text_of(tab, ".reason").contains("reaches its limit at {limit}.")
  }
}

test "unprotecting one of the observations in the way brings a proposal over it" {
  tab = console_after(["The long stare", "Accept", "Accept"])
  expect text_of(tab, ".answers button")
    == "Impact site | Impact flash | Rising plume | Dust at dawn | Fresh crater"
  tab.click("Unprotect Rising plume")
  expect text_of(tab, ".spoils") == "Rising plume"
}

// Impact site ends at 03:30, but a firing from 03:27 on would run into Impact flash at 03:36.
test "an observation isn't offered once unprotecting it would make no room" {
  tab = console_after([
    "The long stare",
    "Accept",
    "Accept",
    "Unprotect Impact site",
    "Next decision",
    "Protect Impact site",
  ])

  expect text_of(tab, ".time") == "03:26" and tab.is_visible("Unprotect Impact site")
  run_until(tab, "03:27")
  expect text_of(tab, ".answers button")
    == "Impact flash | Rising plume | Dust at dawn | Fresh crater"
}

test "two observations are unprotected together when it takes both to make room" {
  tab = console_after([
    "The long stare",
    "Fail wheel A",
    "Accept",
    "Accept",
    "Unprotect Rising plume",
  ])

  tab.press_in("Proposed firing time", "end")
  tab.click("Next decision")
  tab.click("Protect Rising plume")
  run_until(tab, "05:01")
  expect text_of(tab, ".answers button") == "Rising plume and Dust at dawn"
  tab.click("Unprotect Rising plume and Dust at dawn")
  expect text_of(tab, ".spoils") == "Rising plume, Dust at dawn"
}

test "a gap that's opened after a skip is proposed, and isn't said to have been skipped" {
  tab = console_after(["Landing sites"])
  for _ in 0..3 {
    while tab.is_visible("Skip") { tab.click("Skip") }
    tab.click("Next decision")
  }

  expect text_of(tab, ".time") == "04:55" and text_of(tab, ".headline") == "No gap before the limit"
  tab.click("Unprotect Nobile")

  // It waits for Descartes to end.
  expect text_of(tab, ".headline") == "04:58–05:08"
  tab.click("Next decision")
  expect text_of(tab, ".time") == "04:58" and tab.is_visible("Holding for your answer")
}

test "the console points out a firing that's too late, when it's all that blocks the gap" {
  tab = console_after(["Skip", "Next decision", "Accept"])
  for _ in 0..7 { tab.press_in("Time of firing 1", "right") }
  expect text_of(tab, ".headline") == "No gap before the limit"
  expect tab.is_visible("Your firing at 02:35 comes too late. Move it earlier, or cancel it.")
}

const no_time = "There's no time left to fit another firing in."

// The limit is then at 00:50, where Tranquility's protection ends, and the firing at 00:52.
fn after_the_failure() -> BrowserTab {
  tab = console_after(["Landing sites", "Accept"])
  run_until(tab, "00:29")
  tab.click("Fail wheel D")
  expect text_of(tab, ".accepted") == "00:52" and text_of(tab, ".reason").contains("at 00:50.")
  tab
}

// All that the warning says, below its headline and its reason.
fn advice(tab: BrowserTab) -> Text {
  expect text_of(tab, ".headline") == "No gap before the limit"
  text_of(tab, ".reason ~ p, .advice button")
}

test "a firing isn't mentioned until it's in the way of the last offer to unprotect" {
  set_time_limit(120s)
  offer = "Let it happen, or unprotect one of these to make room. | Tranquility"
  in_the_way = "Your firing at 00:52 is in the way. Cancel it, and then unprotect an observation."
  tab = after_the_failure()
  expect advice(tab) == offer
  for (time, said) in [("00:42", offer), ("00:43", in_the_way), ("00:45", in_the_way)] {
    run_until(tab, time)
    expect advice(tab) == said
  }

  tab.click("Cancel the firing at 00:52")
  expect advice(tab) == offer
  tab.click("Unprotect Tranquility")
  expect text_of(tab, ".headline") == "00:45–00:55"
}

test "a firing is said to come too late once it's all that blocks a gap, and not at the limit" {
  set_time_limit(120s)
  tab = after_the_failure()
  run_until(tab, "00:45")
  tab.click("Protect Tranquility")
  expect advice(tab)
    == "Your firing at 00:52 comes too late. Move it earlier, or cancel it. | {no_time}"
  run_until(tab, "00:50")
  expect advice(tab) == no_time
}
