// What becomes of a shift in which the planner was opened.
import test_tabs
import ./steps { accept_to_the_end, open_console, text_of, tries }

with test_tabs

const help = "You had the planner's help."

test "an adopted plan can beat the console, but the debrief and the logbook say that it was helped" {
  tab = open_console()
  for label in ["Plan the rest", "Close", "Plan the rest", "Adopt", "Next decision"] {
    tab.click(label)
  }

  expect text_of(tab, ".headline") == "You beat the console" and tab.is_visible(help)
  expect tries(tab).is_empty()
  tab.reload()
  expect tries(tab) == ["Try 1, with help | 140.8"]
}

test "only looking is help too, which a change of mission keeps and starting over clears" {
  set_time_limit(120s)
  tab = open_console()
  for label in ["Plan the rest", "Close", "Landing sites"] { tab.click(label) }
  accept_to_the_end(tab)
  expect not tab.is_visible(help)
  for label in ["Fly it again", "First watch"] { tab.click(label) }
  accept_to_the_end(tab)
  expect text_of(tab, ".headline") == "Level with the console" and tab.is_visible(help)

  tab.click(each("Fly it again", "Start over"))
  accept_to_the_end(tab)
  expect not tab.is_visible(help)
  tab.reload()
  expect tries(tab) == ["Try 1, with help | 161.2", "Try 2 | 161.2"]
}

// This is what the page stored before it had a planner.
const older_logbook = `{"entries":[{"number":1,"attempt":{"mission":"First watch",`
  + `"failure":{"wheel":"d","minute":0},`
  + `"score":{"fuel":196.8,"kept":18,"lost":0,"protected_lost":0,"safe_modes":0,"nudge":386}}}]}`

test "a try that was stored before is unhelped, and a helped one names its failure first" {
  tab = open_console()
  tab.store(:local, "logbook", older_logbook)
  tab.reload()
  for label in ["Fail wheel D", "Plan the rest", "Close"] { tab.click(label) }
  accept_to_the_end(tab)
  tab.reload()
  expect tries(tab)
    == ["Try 1, no D from 00:00 | 196.8", "Try 2, no D from 00:00, with help | 196.8"]
}
