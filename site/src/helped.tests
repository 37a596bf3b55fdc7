// What becomes of a shift in which the planner was opened.
import test_tabs
import ./steps { answer_to_the_end, click_each, console_after, open_console, text_of }
import ./tables { tries }

with test_tabs

const help = "You had the planner's help."

test "an adopted plan can beat the console, but the debrief and the logbook say that it was helped" {
  tab = console_after(["Plan the rest", "Close", "Plan the rest", "Adopt", "Next decision"])
  expect text_of(tab, ".headline") == "You beat the console" and tab.is_visible(help)
  expect tries(tab).is_empty()
  tab.reload()
  expect tries(tab) == ["Try 1, with help | 140.8"]
}

test "only looking is help too, which a change of mission keeps and starting over clears" {
  set_time_limit(120s)
  tab = console_after(["Plan the rest", "Close", "Landing sites"])
  answer_to_the_end(tab, "Accept")
  expect not tab.is_visible(help)
  click_each(tab, ["Fly it again", "First watch"])
  answer_to_the_end(tab, "Accept")
  expect text_of(tab, ".headline") == "Level with the console" and tab.is_visible(help)

  tab.click(each("Fly it again", "Start over"))
  answer_to_the_end(tab, "Accept")
  expect not tab.is_visible(help)
  tab.reload()
  expect tries(tab) == ["Try 1, with help | 161.2", "Try 2 | 161.2"]
}

// This is what the page stored before it had a planner.
const older_logbook = `{"entries":[{"number":1,"attempt":{"mission":"First watch",`
  + `"failure":{"wheel":"d","minute":0},`
  + `"score":{"fuel":196.8,"kept":18,"lost":0,"protected_lost":0,"safe_modes":0,"nudge":386}}}]}`

test "a try that was stored before is unhelped, and a helped one names its failure first" {
  tab = open_console()
  tab.store(:local, "logbook", older_logbook)
  tab.reload()
  click_each(tab, ["Fail wheel D", "Plan the rest", "Close"])
  answer_to_the_end(tab, "Accept")
  tab.reload()
  expect tries(tab)
    == ["Try 1, no D from 00:00 | 196.8", "Try 2, no D from 00:00, with help | 196.8"]
}
