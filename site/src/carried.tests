// Flying a mission again from the firings that were just flown.
import test_tabs { BrowserTab, css, wait }
import ./steps { answer_to_the_end, are_apart, console_after, is_within, open_console, text_of }
import ./tables { plans, rows, tries }

with test_tabs

const keep = "Keep my firings"
const help = "You had the planner's help."

fn accept_all_and_keep(tab: BrowserTab) {
  answer_to_the_end(tab, "Accept")
  tab.click(keep)
}

// Moves a firing to this minute of the shift, with the arrow keys.
fn move_firing(tab: BrowserTab, number: Int, minute: Int) {
  handle = "Time of firing {number}"
  for _ in 0..100 {
    start = tab.attribute(handle, "aria-valuenow")?.to_int() else panic("it has no time")
    if start == minute { return }
    way = if minute < start { "left" } else { "right" }
    tab.press_in(handle, if (minute - start).abs() >= 30 { "shift+{way}" } else { way })
  }
}

test "the firings that were flown are planned again, with the clock paused at 00:00" {
  tab = open_console()
  accept_all_and_keep(tab)
  wait(1s)
  expect text_of(tab, ".time") == "00:00" and tab.is_visible("Run")
  expect text_of(tab, ".accepted") == "01:42 | 04:58 | 08:43"
  expect tab.is_visible("3 firings carried over") and text_of(tab, ".headline") == "No limit ahead"
  expect not tab.screen().contains("left out")
  expect plans(tab)[0] == "Your plan | 161.2 | 18 | 0 | 0"
  expect plans(tab)[3] == "Try 1 | 161.2 | 18 | 0 | 0"
}

test "a carried firing can be moved to beat the console, and both tries are in the logbook" {
  tab = open_console()
  accept_all_and_keep(tab)
  move_firing(tab, 3, 7 * 60 + 46)
  expect text_of(tab, ".accepted") == "01:42 | 04:58 | 07:46"
  tab.click("Next decision")
  expect text_of(tab, ".headline") == "You beat the console" and not tab.is_visible(help)
  expect plans(tab)[0] == "You | 146.2 | 18 | 0 | 0"
  tab.reload()
  expect tries(tab) == ["Try 1 | 161.2", "Try 2 | 146.2"]
}

test "a carried firing can be canceled, and starting over asks before it throws the rest away" {
  tab = open_console()
  accept_all_and_keep(tab)
  tab.click("Cancel the firing at 04:58")
  expect text_of(tab, ".headline") == "04:58–05:08"
  expect text_of(tab, ".reason").contains("reaches its limit at 06:01.")
  tab.click("Start over")
  expect tab.is_visible("Start this shift over?")
  tab.click("Throw them away")
  expect tab.count(css(".accepted")) == 0
}

test "carried firings are work to lose, even if they haven't been touched" {
  tab = open_console()
  accept_all_and_keep(tab)
  tab.click("Start over")
  expect tab.is_visible("Start this shift over?")
  tab.press("escape")
  tab.reload()
  expect tab.browser_messages() == ["Leave site?"]
}

test "a failed wheel works again, and the firings that it needed are kept" {
  tab = console_after(["Fail wheel D"])
  answer_to_the_end(tab, "Accept")
  expect tab.is_visible("Failed")
  tab.click(keep)
  expect not tab.is_visible("Failed") and not tab.is_disabled("Fail wheel D")
  expect text_of(tab, ".accepted") == "00:38 | 02:32 | 04:58 | 07:14 | 09:16"
  expect plans(tab)[0] == "Your plan | 196.8 | 18 | 0 | 0"
  expect plans(tab)[1] == "Always accept | 161.2 | 18 | 0 | 0"
  tab.click("Next decision")
  expect text_of(tab, ".time") == "12:00" and text_of(tab, ".headline") == "The console did better"
}

test "an observation that the trainee protected is routine again" {
  tab = console_after(["Landing sites", "Protect Tycho"])
  accept_all_and_keep(tab)
  expect tab.attribute("Protect Tycho", "aria-pressed") == "false"
  expect text_of(tab, ".accepted") == "00:52 | 03:24 | 05:52 | 08:34 | 11:08"
  expect plans(tab)[0] == "Your plan | 246.0 | 21 | 3 | 0"
}

test "a firing over an observation that's protected again is left out, and a notice says so" {
  tab = console_after(["The long stare", "Protect Rising plume"])
  answer_to_the_end(tab, "Accept")
  expect text_of(tab, ".accepted") == "01:12 | 04:20 | 07:24 | 10:06"
  tab.click(keep)
  expect tab.attribute("Protect Rising plume", "aria-pressed") == "true"
  expect text_of(tab, ".accepted") == "01:12 | 07:24 | 10:06"
    and tab.is_visible("3 firings carried over")
  expect tab.is_visible(
    "The firing at 04:20 was left out, since it overlaps an observation that's protected again."
  )

  // The console falls back on the last gap before the stare, until room is made again.
  expect text_of(tab, ".headline") == "02:40–02:50"
  tab.click("Protect Rising plume")
  expect text_of(tab, ".headline") == "04:20–04:30"
}

// Shackleton is from 00:52 to 01:12, and Plato from 02:02 to 02:28.
test "if every firing is left out, the new shift is empty, and is still marked as helped" {
  set_time_limit(120s)
  tab = console_after(["Plan the rest", "Close", "Protect Shackleton", "Protect Plato"])
  for index, minute in [130, 60] {
    tab.click("Add a firing")
    move_firing(tab, index + 1, minute)
  }

  answer_to_the_end(tab, "Skip")
  tab.click(keep)
  expect tab.is_visible("0 firings carried over") and tab.count(css(".accepted")) == 0
  expect tab.is_visible(
    "The firings at 01:00 and 02:10 were left out, since each overlaps an observation that's protected again."
  )
  answer_to_the_end(tab, "Accept")
  expect tab.is_visible(help)
}

test "neither a safe mode nor a firing that it called off is carried over" {
  set_time_limit(120s)
  tab = open_console()
  for index, minute in [2 * 60 + 40, 5 * 60 + 40] {
    tab.click("Add a firing")
    move_firing(tab, index + 1, minute)
  }

  answer_to_the_end(tab, "Skip")
  expect text_of(tab, ".accepted") == "02:40 | 05:40" and text_of(tab, ".called-off") == "02:40"
  unloadings = rows(tab, ".unloadings", only: ["Time"]).join(" ")
  expect unloadings.contains("02:35") and unloadings.contains("09:22")
  tab.click(keep)
  expect tab.is_visible("1 firing carried over") and text_of(tab, ".accepted") == "05:40"
  expect plans(tab)[0] == "Your plan | 275.2 | 14 | 4 | 1"
  expect text_of(tab, ".headline") == "01:42–01:52"
}

test "there's nothing to keep if no firing was flown" {
  tab = open_console()
  answer_to_the_end(tab, "Skip")
  expect tab.is_visible("Fly it again") and not tab.is_visible(keep)
}

test "another mission's shift is left alone" {
  tab = console_after(["Landing sites", "Next decision", "Accept", "Fail wheel A", "First watch"])
  accept_all_and_keep(tab)
  tab.click("Landing sites")
  expect text_of(tab, ".time") == "00:52" and text_of(tab, ".accepted") == "00:52"
  expect tab.is_visible("Failed")
}

test "a firing that was only called off is nothing to keep" {
  set_time_limit(120s)
  tab = console_after(["Add a firing"])
  move_firing(tab, 1, 2 * 60 + 40)
  answer_to_the_end(tab, "Skip")
  expect text_of(tab, ".called-off") == "02:40"
  expect tab.is_visible("Fly it again") and not tab.is_visible(keep)
}

test "the button follows Fly it again for a keyboard, and leaves the focus in the console" {
  tab = open_console()
  answer_to_the_end(tab, "Accept")
  tab.focus("Fly it again")
  tab.press("tab")
  expect tab.is_focused(keep)
  tab.press(each("enter", "space"))
  expect tab.is_visible("3 firings carried over") and tab.is_focused(css(".advice"))
}

test "a double click on the button doesn't go on to move the proposal that takes its place" {
  tab = console_after(["Skip", "Skip", "Next decision", "Next decision"])
  answer_to_the_end(tab, "Accept")
  tab.double_click(keep)
  expect text_of(tab, ".headline") == "01:42–01:52"
}

test "the two buttons are side by side on a phone" {
  tab = open_console()
  tab.resize(360, 740)
  answer_to_the_end(tab, "Accept")
  (again, kept) = (tab.bounding_box("Fly it again"), tab.bounding_box(keep))
  expect is_within(kept, tab.bounding_box(css(".advice"))) and are_apart([again, kept])
  expect again.y == kept.y and not tab.overflows_horizontally(css("html"))
}
