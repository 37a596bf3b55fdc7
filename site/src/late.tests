// What the no-gap warning says of a firing that's due just after the limit.
import test_tabs { BrowserTab }
import ./steps { console_after, run_until, text_of }

with test_tabs

const no_time = "There's no time left to fit another firing in."

// The limit is then at 00:50, where Tranquility's protection ends, and the firing at 00:52.
fn after_the_failure() -> BrowserTab {
  tab = console_after(["Landing sites", "Accept"])
  run_until(tab, "00:29")
  tab.click("Fail wheel D")
  expect text_of(tab, ".accepted") == "00:52" and text_of(tab, ".reason").contains("at 00:50.")
  tab
}

// All that the warning says, below its headline and its reason.
fn advice(tab: BrowserTab) -> Text {
  expect text_of(tab, ".headline") == "No gap before the limit"
  text_of(tab, ".reason ~ p, .advice button")
}

test "a firing isn't mentioned until it's in the way of the last offer to unprotect" {
  set_time_limit(120s)
  offer = "Let it happen, or unprotect one of these to make room. | Tranquility"
  in_the_way = "Your firing at 00:52 is in the way. Cancel it, and then unprotect an observation."
  tab = after_the_failure()
  expect advice(tab) == offer
  for (time, said) in [("00:42", offer), ("00:43", in_the_way), ("00:45", in_the_way)] {
    run_until(tab, time)
    expect advice(tab) == said
  }

  tab.click("Cancel the firing at 00:52")
  expect advice(tab) == offer
  tab.click("Unprotect Tranquility")
  expect text_of(tab, ".headline") == "00:45–00:55"
}

test "a firing is said to come too late once it's all that blocks a gap, and not at the limit" {
  set_time_limit(120s)
  tab = after_the_failure()
  run_until(tab, "00:45")
  tab.click("Protect Tranquility")
  expect advice(tab)
    == "Your firing at 00:52 comes too late. Move it earlier, or cancel it. | {no_time}"
  run_until(tab, "00:50")
  expect advice(tab) == no_time
}
