import test_tabs { BrowserTab, css, wait }
import ./steps { accept_to_the_end, open_console, run_until, text_of }

with test_tabs

// A row of the comparison: the plan's name, its fuel, and its pictures kept and lost.
fn row(tab: BrowserTab, index: Int) -> Text {
  tab.texts(css(".comparison td"))[index * 5..index * 5 + 4].join(" | ")
}

test "the comparison follows the plan as it's made" {
  tab = open_console()
  expect row(tab, 0) == "Your plan | 353.4 | 14 | 4"
  expect row(tab, 1) == "Always accept | 161.2 | 18 | 0"
  expect row(tab, 2) == "Never fire | 353.4 | 14 | 4"
  for _ in 0..3 { tab.click("Accept") }
  expect row(tab, 0) == "Your plan | 161.2 | 18 | 0"
  nudge = tab.texts(css(".comparison td"))[4]
  tab.click("Next decision")
  expect text_of(tab, ".nudge") == "Orbit nudged {nudge} m"
}

// The axes run from 0 to 400 g over 34 to 440, and from 13 to 18 pictures over 170 to 24.
test "the dots are where the table's figures put them" {
  tab = open_console()
  expect tab.attribute(css(".by-console"), "transform") == "translate(197.6 24)"
  expect tab.attribute(css(".by-nobody"), "transform") == "translate(392.7 140.8)"
}

test "the other plans don't get the benefit of what the trainee unprotects" {
  tab = open_console()
  tab.click("The long stare")
  tab.click("Protect Rising plume")
  expect row(tab, 1) == "Always accept | 303.3 | 14 | 2"
  accept_to_the_end(tab)
  expect text_of(tab, ".headline") == "You beat the console"
}

test "the other plans suffer the same failure" {
  tab = open_console()
  tab.click("Next decision")
  tab.click("Fail wheel C")
  expect tab.is_visible("Always accept and Never fire also lose wheel C at 01:42.")
  expect row(tab, 1) != "Always accept | 161.2 | 18 | 0"

  // The trainee hasn't accepted anything yet, so those two plans are the same.
  expect row(tab, 2) == row(tab, 0).replace("Your plan", "Never fire")
  accept_to_the_end(tab)
  expect text_of(tab, ".headline") == "Level with the console"
}

test "the debrief says when the console did better" {
  tab = open_console()
  tab.click("Earlier")
  accept_to_the_end(tab)
  expect text_of(tab, ".headline") == "The console did better"
  expect text_of(tab, ".reason")
    == "You kept 17 pictures on 162.6 g. Accepting every proposal keeps 18 pictures on 161.2 g."
  tab.click("Fly it again")
  expect text_of(tab, ".time") == "00:00" and tab.count(css(".accepted")) == 0
}

test "a finished shift is kept for comparison, once, even after a reload" {
  tab = open_console()
  tab.click("Earlier")
  accept_to_the_end(tab)
  expect tab.count(css(".dot")) == 3
  tab.click("Landing sites")
  expect tab.count(css(".dot")) == 3
  tab.click("First watch")
  tab.reload()
  expect tab.count(css(".dot")) == 4 and row(tab, 3) == "Try 1 | 162.6 | 17 | 1"
}

test "a logbook that can't be read is ignored" {
  tab = open_console()
  tab.store(:local, "logbook", "nonsense")
  tab.reload()
  expect tab.count(css(".dot")) == 3
}

test "the list of unloadings has what was flown, and what the plan leads to" {
  tab = open_console()
  tab.click("Accept")
  tab.click("Next decision")
  cells = tab.texts(css(".unloadings td"))
  expect cells[..6] == ["01:42–01:52", "Firing", "5,362", "48.6", "144", "No pictures"]
  expect cells[6..9] == ["06:01–06:46", "Safe mode, unless you act", "6,000"]
  expect cells[11] == "Hadley Rille" and cells[17] == "Orion, Peary" and cells.size == 18
}

test "a safe mode that has just begun isn't listed as one to act on" {
  tab = open_console()
  for label in ["Skip", "Skip", "Next decision"] { tab.click(label) }
  expect text_of(tab, ".time") == "02:35" and text_of(tab, ".doing") == "Safe mode"
  expect tab.texts(css(".unloadings td"))[..2] == ["02:35–03:20", "Safe mode"]
}

test "a safe mode isn't said to last beyond the shift" {
  tab = open_console()
  tab.click("Landing sites")
  while text_of(tab, ".time") != "11:51" {
    tab.click(if tab.is_visible("Skip") { "Skip" } else { "Next decision" })
  }

  run_until(tab, "11:56")
  expect text_of(tab, ".in-safe-mode") == "In safe mode, with no science until 12:00"
}

test "the orbit, the console and the list agree on when each safe mode begins and ends" {
  set_time_limit(120s)
  tab = open_console()
  tab.click(each("First watch", "Landing sites"))
  for index, cells in tab.texts(css(".unloadings td")).chunks(6) {
    (start, some(end)) = cells[0].cut_text("–") else panic("not a span")
    while not text_of(tab, ".reason").contains("at {start}.")
        or text_of(tab, ".headline") != "No gap before the limit" {
      tab.click(if tab.is_visible("Skip") { "Skip" } else { "Next decision" })
    }

    if text_of(tab, ".time") != start { run_until(tab, start) }
    expect text_of(tab, ".doing") == "Safe mode"
    expect tab.texts(css(".unloadings td"))[index * 6 + 1] == "Safe mode"
    tab.click("Run")
    wait(300ms)
    tab.click("Pause")
    expect text_of(tab, ".in-safe-mode").ends_with("until {end}")
  }
}
