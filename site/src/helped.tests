// The mark of help, which a shift gets when the planner is opened.
import test_tabs { css }
import ./steps { answer_to_the_end, click_each, console_after, text_of }
import ./tables { tries }

with test_tabs

const keep = "Keep my firings"
const help = "You had the planner's help."

test "an adopted plan can beat the console, but the debrief and the logbook say that it was helped" {
  tab = console_after(["Plan the rest", "Close", "Plan the rest", "Adopt", "Next decision"])
  expect text_of(tab, ".headline") == "You beat the console" and tab.is_visible(help)
  expect tries(tab).is_empty()
  tab.reload()
  expect tries(tab) == ["Try 1, with help | 140.8"]
}

test "only looking is help too, which a change of mission keeps and starting over clears" {
  set_time_limit(120s)
  tab = console_after(["Plan the rest", "Close", "Landing sites"])
  answer_to_the_end(tab, "Accept")
  expect not tab.is_visible(help)
  click_each(tab, ["Fly it again", "First watch"])
  answer_to_the_end(tab, "Accept")
  expect text_of(tab, ".headline") == "Level with the console" and tab.is_visible(help)

  tab.click(each("Fly it again", "Start over"))
  answer_to_the_end(tab, "Accept")
  expect not tab.is_visible(help)
  tab.reload()
  expect tries(tab) == ["Try 1, with help | 161.2", "Try 2 | 161.2"]
}

test "the planner's help goes with its firings, until they're thrown away" {
  set_time_limit(120s)
  tab = console_after(["Landing sites", "Plan the rest", "Adopt"])
  answer_to_the_end(tab, "Accept")
  tab.click(keep)
  expect text_of(tab, ".accepted") == "00:51 | 03:22 | 06:39 | 09:18"
  tab.click("Next decision")
  expect text_of(tab, ".reason").contains(" on 198.3 g. ") and tab.is_visible(help)
  tab.click("Fly it again")
  expect tab.count(css(".accepted")) == 0
  answer_to_the_end(tab, "Accept")
  expect not tab.is_visible(help)
  tab.click("Fly it again")
  expect tries(tab) == ["Try 1, with help | 198.3", "Try 2 | 246.0"]
}

test "the mark of help lasts through a second carrying and a change of mission, until Start over" {
  set_time_limit(120s)
  tab = console_after(["Plan the rest", "Close"])
  answer_to_the_end(tab, "Accept")
  tab.click(keep)
  click_each(tab, ["Next decision", keep, "Landing sites", "First watch", "Next decision"])
  expect tab.is_visible(help)
  tab.click(keep)
  expect tries(tab) == ["Try 1, with help | 161.2"]
  click_each(tab, ["Start over", "Throw them away"])
  answer_to_the_end(tab, "Accept")
  expect not tab.is_visible(help)
}
