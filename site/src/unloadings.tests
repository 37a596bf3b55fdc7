// Safe modes and firings as they're flown, and their list under Where the fuel goes.
import test_tabs { css, wait }
import ./steps { answer_or_go_on, console_after, open_console, run_until, text_of }
import ./tables { plans, rows }

with test_tabs

test "the list of unloadings has what was flown, and what the plan leads to" {
  tab = console_after(["Accept", "Next decision"])
  [flown, coming, _] = rows(tab, ".unloadings") else panic("not three unloadings")
  expect flown == "01:42–01:52 | Firing | 5,362 | 48.6 | 144 | No pictures"
  expect coming.starts_with("06:01–06:46 | Safe mode, unless you act | 6,000 |")
  expect rows(tab, ".unloadings", only: ["Spoils"])[1..] == ["Hadley Rille", "Orion, Peary"]
}

test "a firing over two pictures is listed with the fuel and the names that its proposal gave" {
  tab = console_after(["Landing sites"])
  tab.press_in("Proposed firing time", "end")
  expect text_of(tab, ".headline") == "01:59–02:09"
  for _ in 0..6 { tab.press_in("Proposed firing time", "down") }
  expect text_of(tab, ".headline") == "01:53–02:03"
  expect text_of(tab, ".costs dd").starts_with("57.6 g |")
  expect text_of(tab, ".spoils") == "Von Kármán, Marius Hills"
  tab.click("Accept")
  expect rows(tab, ".unloadings", only: ["Event", "Fastest wheel, rpm", "Fuel, g", "Spoils"])[0]
    == "Planned firing | 4,636 | 57.6 | Von Kármán, Marius Hills"
  expect plans(tab)[0] == "Your plan | 406.4 | 18 | 6 | 2"
}

test "a limit that's let through ends in safe mode, which loses pictures" {
  set_time_limit(120s)
  tab = console_after(["Skip", "Skip", "Next decision"])
  expect text_of(tab, ".time") == "02:35" and text_of(tab, ".doing") == "Safe mode"
  expect tab.is_visible("There's no time left to fit another firing in.")
  run_until(tab, "02:40")
  expect text_of(tab, ".in-safe-mode") == "In safe mode, with no science until 03:20"
  run_until(tab, "03:45")
  expect tab.count(css(".in-safe-mode")) == 0

  // Clavius and Daedalus both overlap the 45 minutes.
  expect tab.texts(css(".totals dd"))[1..] == ["4", "2", "12"]
}

test "a safe mode that has just begun isn't listed as one to act on" {
  tab = console_after(["Skip", "Skip", "Next decision"])
  expect text_of(tab, ".time") == "02:35" and text_of(tab, ".doing") == "Safe mode"
  expect rows(tab, ".unloadings", only: ["Time", "Event"])[0] == "02:35–03:20 | Safe mode"
}

test "a safe mode isn't said to last beyond the shift" {
  tab = console_after(["Landing sites"])
  while text_of(tab, ".time") != "11:51" { answer_or_go_on(tab, "Skip") }

  run_until(tab, "11:56")
  expect text_of(tab, ".in-safe-mode") == "In safe mode, with no science until 12:00"
}

test "a safe mode that's cut short by 12:00 is the same in the list and in the planner" {
  set_time_limit(120s)
  tab = console_after(["Landing sites"])
  while text_of(tab, ".time") != "11:51" { answer_or_go_on(tab, "Skip") }
  expect rows(tab, ".unloadings", only: ["Time", "Event", "Fuel, g", "Spoils"]).last()
    == "11:55–12:00 | Safe mode, unless you act | 113.2 | No pictures"
  tab.click("Plan the rest")
  expect rows(tab, ".unavoidable") == ["11:55–12:00 | 113.2 | No pictures"]
  expect rows(tab, ".figures")[0] == "This plan | 455.4 | 18 | 6 | 3"
}

test "the orbit, the console and the list agree on when each safe mode begins and ends" {
  set_time_limit(120s)
  tab = open_console()
  tab.click(each("First watch", "Landing sites"))
  for index, span in rows(tab, ".unloadings", only: ["Time"]) {
    (start, some(end)) = span.cut_text("–") else panic("not a span")
    while not text_of(tab, ".reason").contains("at {start}.")
        or text_of(tab, ".headline") != "No gap before the limit" {
      answer_or_go_on(tab, "Skip")
    }

    if text_of(tab, ".time") != start { run_until(tab, start) }
    expect text_of(tab, ".doing") == "Safe mode"
    expect rows(tab, ".unloadings", only: ["Event"])[index] == "Safe mode"
    tab.click("Run")
    wait(300ms)
    tab.click("Pause")
    expect text_of(tab, ".in-safe-mode").ends_with("until {end}")
  }
}
