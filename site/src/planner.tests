// Opens the planner during a shift. Figures are fuel, Kept, Lost and Protected lost.
import test_tabs { BrowserTab, css, wait }
import ./steps {
  answer_to_the_end, click_each, console_after, is_within, open_console, press_each, run_until,
  text_of,
}
import ./tables { rows }

with test_tabs

fn firings(tab: BrowserTab) -> List<Text> { rows(tab, ".chosen") }
fn times(tab: BrowserTab) -> Text { firings(tab).map(row => row.first_bytes(5)).join(" ") }
fn safe_modes(tab: BrowserTab) -> List<Text> { rows(tab, ".unavoidable") }
fn figures(tab: BrowserTab) -> List<Text> { rows(tab, ".figures") }
fn offers(tab: BrowserTab) -> List<Text> { rows(tab, ".offers") }

// The console, behind the planner, can have a button of the same name.
fn choose(tab: BrowserTab, name: Str) { tab.click(css(".offers button", text: name)) }

test "the plan is shown beside the present one, and is only flown if it's adopted" {
  tab = console_after(["Plan the rest"])
  expect times(tab) == "00:06 04:18 07:46" and safe_modes(tab).is_empty()
  expect text_of(tab, ".figures th") == "Plan | Fuel, g | Kept | Lost | Protected lost"
  expect figures(tab)
    == ["This plan | 140.8 | 18 | 0 | 0", "Your present plan | 353.4 | 14 | 4 | 2"]
  tab.click("Close")
  expect tab.count(css(".accepted")) == 0 and not tab.is_visible("Adopt")

  click_each(tab, ["Plan the rest", "Adopt"])
  expect text_of(tab, ".accepted") == "00:06 | 04:18 | 07:46" and not tab.is_visible("Adopt")
  expect text_of(tab, ".headline") == "No limit ahead"
  tab.click("Next decision")
  expect text_of(tab, ".totals dd") == "140.8 g | 18 | 0 | 0" and tab.is_disabled("Plan the rest")
}

test "a firing that's due in this very minute is chosen afresh" {
  tab = console_after(["Landing sites", "Accept", "Next decision", "Accept", "Plan the rest"])
  expect text_of(tab, ".time") == "03:24" and text_of(tab, ".accepted") == "00:52 | 03:24"
  expect times(tab) == "03:56 06:39 09:18" and firings(tab)[1].ends_with("| Tycho")
  expect figures(tab)[0] == "This plan | 200.1 | 23 | 1 | 0"
  shown = firings(tab)
  tab.click("Adopt")
  expect text_of(tab, ".accepted") == "00:52 | 03:56 | 06:39 | 09:18"
  flown = rows(tab, ".unloadings", only: ["Time", "Fuel, g", "Spoils"])
  expect flown[1..] == shown

  click_each(tab, ["Start over", "Throw them away", "Protect Tycho", "Plan the rest"])
  expect times(tab) == "00:51 03:22 07:00 09:18" and firings(tab)[2].ends_with("| Faustini")
  expect figures(tab)[0] == "This plan | 204.4 | 23 | 1 | 0"
}

test "a safe mode that can't be avoided is listed, and the console still proposes after it's adopted" {
  tab = console_after(["The long stare", "Plan the rest"])
  expect times(tab) == "00:38 07:32 09:10"
  [safe_mode] = safe_modes(tab) else panic("not one safe mode")
  expect safe_mode.starts_with("04:20–05:05 |") and safe_mode.ends_with("| Rising plume")
  expect figures(tab)[0] == "This plan | 280.5 | 15 | 1 | 1"
  tab.click("Adopt")
  expect text_of(tab, ".headline") == "02:40–02:50"
  answer_to_the_end(tab, "Skip")
  expect text_of(tab, ".totals dd") == "280.5 g | 15 | 1 | 0"
}

test "the plan allows for a failed wheel, and can fire at once" {
  tab = console_after(["Next decision", "Fail wheel C", "Plan the rest"])
  expect times(tab) == "01:42 04:18 07:12 09:14"
  expect figures(tab)[0] == "This plan | 177.2 | 18 | 0 | 0"
}

test "a safe mode that has just begun counts in the figures, but isn't listed" {
  tab = console_after(["Skip", "Skip", "Next decision", "Plan the rest"])
  expect text_of(tab, ".time") == "02:35" and times(tab) == "05:40 07:46"
  expect figures(tab)[0] == "This plan | 195.1 | 16 | 2 | 0"
  expect tab.count(css(".unavoidable, .offers")) == 0
}

test "each observation that would save a safe mode is offered, in rank order" {
  tab = console_after(["The long stare", "Plan the rest"])
  expect text_of(tab, ".offers th")
    == "Unprotect | Fuel, g | Kept | Lost | Protected lost | Safe modes"
  expect offers(tab) == [
    "Rising plume | 208.0 | 15 | 1 | 1 | 0",
    "Fresh crater | 215.9 | 15 | 1 | 1 | 0",
    "Dust at dawn | 216.1 | 15 | 1 | 1 | 0",
  ]
}

test "choosing an offer unprotects it, and shows the new plan without adopting it" {
  tab = console_after(["The long stare", "Fail wheel C", "Plan the rest"])
  expect safe_modes(tab).map(row => row.first_bytes(5)) == ["04:36", "06:44"]
  expect figures(tab)[0] == "This plan | 340.2 | 13 | 3 | 3"
  expect rows(tab, ".offers", only: ["Unprotect", "Fuel, g", "Safe modes"]) == [
    "Rising plume | 281.7 | 1",
    "Dust at dawn | 285.2 | 1",
    "Impact flash | 286.9 | 1",
    "Exposed ice | 266.9 | 1",
    "Fresh crater | 282.3 | 1",
  ]

  offered = offers(tab)[0]
  choose(tab, "Rising plume")
  expect "{figures(tab)[0]} | 1" == offered.replace("Rising plume", "This plan")
  expect offers(tab).size == 3 and offers(tab)[0].starts_with("Exposed ice |")
  choose(tab, "Exposed ice")
  expect times(tab) == "00:38 02:39 04:44 06:58 09:10"
  expect figures(tab)[0] == "This plan | 218.0 | 14 | 2 | 2"
  expect tab.count(css(".unavoidable, .offers")) == 0

  tab.click("Close")
  expect tab.count(css(".accepted")) == 0
  pressed = ["Rising plume", "Dust at dawn", "Exposed ice"].map(
    name => tab.attribute("Protect {name}", "aria-pressed") else ""
  )
  expect pressed == ["false", "true", "false"]
}

// It would take both Rising plume and Dust at dawn to make room by now.
test "the planner says so when no one observation would save a safe mode" {
  set_time_limit(120s)
  tab = console_after([
    "The long stare",
    "Fail wheel A",
    "Accept",
    "Accept",
    "Unprotect Rising plume",
  ])

  tab.press_in("Proposed firing time", "end")
  click_each(tab, ["Next decision", "Protect Rising plume"])
  run_until(tab, "05:01")
  tab.click("Plan the rest")
  expect not safe_modes(tab).is_empty() and offers(tab).is_empty()
  expect tab.is_visible("No observation, unprotected alone, gives a plan with fewer safe modes.")
}

fn press_by_keyboard(tab: BrowserTab, name: Str) {
  button = css(".planner button", text: name)
  for _ in 0..10 {
    if not tab.is_focused(button) { tab.press("tab") }
  }

  expect tab.is_focused(button)
  tab.press("enter")
}

test "the planner can be opened, an offer chosen and the plan adopted, all by keyboard" {
  tab = console_after(["The long stare"])
  tab.focus("Next decision")
  press_each(tab, ["tab", "enter"])
  press_by_keyboard(tab, "Rising plume")
  expect tab.is_focused(css("#planner-title")) and times(tab) == "01:14 04:38 07:32 09:10"
  press_each(tab, ["r", "n", "a"])
  press_by_keyboard(tab, "Adopt")
  expect text_of(tab, ".accepted") == "01:14 | 04:38 | 07:32 | 09:10"
  expect text_of(tab, ".time") == "00:00" and tab.is_visible("Run")
}

test "a double click chooses only one offer" {
  set_time_limit(120s)
  tab = console_after(["The long stare", "Fail wheel C", "Plan the rest"])
  tab.double_click(css(".offers button", text: "Rising plume"))
  expect offers(tab).size == 3 and tab.count(css(".accepted")) == 0
}

test "the planner fits a phone, with all its tables" {
  set_time_limit(120s)
  tab = console_after(["The long stare", "Fail wheel C", "Plan the rest"])
  tab.resize(360, 740)
  box = tab.bounding_box(css(".planner"))
  expect box.x >= 0.0
    and box.x + box.width <= 360.0
    and box.y >= 0.0
    and box.y + box.height <= 740.0
  expect not tab.overflows_horizontally(
    css(".planner, .planner :has(> table), .planner :is(th, td)")
  )
  expect is_within(tab.bounding_box("Adopt"), box)
  choose(tab, "Fresh crater")
  tab.click("Adopt")
  expect tab.count(css(".accepted")) > 0
}

test "adopting takes out a firing that isn't needed, and leaves those that were flown" {
  set_time_limit(120s)
  tab = console_after(["Accept", "Accept", "Accept"])
  flown = text_of(tab, ".accepted")

  // Most of the way is ten minutes to a frame, which is quicker to test.
  tab.set_frame_rate(4)
  click_each(tab, ["Fast", "Run"])
  wait(16s)
  click_each(tab, ["Pause", "Normal"])
  tab.set_frame_rate(10)
  run_until(tab, "11:00")
  click_each(tab, ["Add a firing", "Plan the rest"])
  expect tab.is_visible("No more firings are needed") and firings(tab).is_empty()
  expect figures(tab)[0] == "This plan | 161.2 | 18 | 0 | 0"
  expect figures(tab)[1].starts_with("Your present plan | 201.9 |")
  expect text_of(tab, ".accepted") == "{flown} | 11:00"
  tab.click("Adopt")
  expect text_of(tab, ".accepted") == flown
}

test "skips don't bind the planner" {
  tab = console_after(["Skip", "Skip", "Plan the rest"])
  expect times(tab) == "00:06 04:18 07:46"
}

test "the planner pauses the clock, and no key runs it or answers a proposal until it's closed" {
  tab = console_after(["Run", "Plan the rest"])
  before = text_of(tab, ".time, .advice")
  press_each(tab, ["r", "n", "a", "s"])
  wait(1s)
  tab.press("escape")
  expect text_of(tab, ".time, .advice") == before and tab.is_visible("Run")
  expect tab.is_focused("Plan the rest")
  tab.press("a")
  expect text_of(tab, ".accepted") == "01:42"
}

test "a double click opens the planner, and neither closes it nor adopts its plan" {
  set_time_limit(120s)
  tab = open_console()
  tab.resize(each(360, 1280), 800)
  tab.double_click("Plan the rest")
  expect is_within(tab.bounding_box("Adopt"), tab.bounding_box(css(".planner")))
  expect tab.count(css(".accepted")) == 0
}
