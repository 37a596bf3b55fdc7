// The table that sets the trainee's plan beside the other ways of flying the shift.
import test_tabs { css, role }
import ./steps {
  answer_or_go_on, answer_to_the_end, console_after, is_within, logbook_without_protected_lost,
  open_console, text_of,
}
import ./tables { plans, rows }

with test_tabs

test "the comparison follows the plan as it's made" {
  tab = open_console()
  expect plans(tab)[0] == "Your plan | 353.4 | 14 | 4 | 2"
  expect plans(tab)[1] == "Always accept | 161.2 | 18 | 0 | 0"
  expect plans(tab)[2] == "Never fire | 353.4 | 14 | 4 | 2"
  for _ in 0..3 { tab.click("Accept") }
  expect plans(tab)[0] == "Your plan | 161.2 | 18 | 0 | 0"
  nudge = rows(tab, ".comparison", only: ["Nudge, m"])[0]
  tab.click("Next decision")
  expect text_of(tab, ".nudge") == "Orbit nudged {nudge} m"
}

test "the other plans don't get the benefit of what the trainee unprotects" {
  tab = console_after(["The long stare", "Protect Rising plume"])
  expect plans(tab)[1] == "Always accept | 303.3 | 14 | 2 | 2"
  answer_to_the_end(tab, "Accept")
  expect text_of(tab, ".headline") == "You beat the console"
}

test "the other plans suffer the same failure" {
  tab = console_after(["Next decision", "Fail wheel C"])
  expect tab.is_visible("Always accept and Never fire also lose wheel C at 01:42.")
  expect plans(tab)[1] != "Always accept | 161.2 | 18 | 0 | 0"

  // The trainee hasn't accepted anything yet, so those two plans are the same.
  expect plans(tab)[2] == plans(tab)[0].replace("Your plan", "Never fire")
  answer_to_the_end(tab, "Accept")
  expect text_of(tab, ".headline") == "Level with the console"
}

const planner_note = "The planner unprotects every observation at 00:00, and flies its best plan."

test "the planner's row, dot and words come at 12:00, and not before" {
  tab = console_after(["Landing sites"])
  while text_of(tab, ".time") != "12:00" {
    expect tab.count(css(".comparison tbody tr")) == 3
    expect tab.count(css(".by-planner, .planner-note, .planners-result")) == 0
    answer_or_go_on(tab, "Accept")
  }

  expect text_of(tab, ".headline") == "Level with the console"
  expect not text_of(tab, ".advice").contains("help")
  expect plans(tab)[2].starts_with("Never fire") and plans(tab)[3] == "Planner | 198.3 | 23 | 1 | 0"
  expect text_of(tab, ".by-planner") == "Planner" and text_of(tab, ".planner-note") == planner_note
  expect text_of(tab, ".planners-result")
    == "The planner keeps 23 pictures on 198.3 g. It fires at 00:51, 03:22, 06:39 and 09:18."
  tab.click("Fly it again")
  expect tab.count(css(".by-planner")) == 0 and plans(tab)[3].starts_with("Try 1 |")
}

test "the planner's row may fire over what the trainee kept protected" {
  tab = console_after(["The long stare", "Plan the rest", "Adopt"])
  answer_to_the_end(tab, "Skip")
  expect plans(tab)[0] == "You | 280.5 | 15 | 1 | 1"
    and plans(tab)[3] == "Planner | 208.0 | 15 | 1 | 1"
  expect text_of(tab, ".planners-result")
    == "The planner keeps 15 pictures on 208.0 g, and loses 1 protected picture. "
      + "It fires at 01:14, 04:38, 07:32 and 09:10."
}

test "a failure surprises the planner's row, which can then do worse than the trainee" {
  tab = console_after(["Next decision", "Fail wheel C", "Plan the rest", "Adopt", "Next decision"])
  expect plans(tab)[0] == "You | 177.2 | 18 | 0 | 0"
    and plans(tab)[3] == "Planner | 187.5 | 18 | 0 | 0"
  expect text_of(tab, ".planners-result").ends_with("at 00:06, 03:06, 04:18, 07:12 and 09:14.")
  expect text_of(tab, ".planner-note")
    == "{planner_note} The failure surprises it too: it loses wheel C at 01:42, and plans again."
}

test "each plan has its own count of protected losses" {
  tab = console_after(["The long stare", "Accept", "Accept"])
  expect text_of(tab, ".comparison th")
    == "Plan | Fuel, g | Kept | Lost | Protected lost | Nudge, m"
  expect plans(tab)[0] == "Your plan | 320.8 | 12 | 4 | 2"
  expect plans(tab)[1] == "Always accept | 303.3 | 14 | 2 | 2"
  expect plans(tab)[2] == "Never fire | 371.0 | 11 | 5 | 3"
}

test "protecting one lost picture, or unprotecting another, doesn't change the count" {
  tab = open_console()
  for label in ["Protect Clavius", "Protect Cabeus"] {
    tab.click(label)
    expect plans(tab)[0] == "Your plan | 353.4 | 14 | 4 | 2"
  }
}

test "a heading sorts the comparison, and none in the planner's tables is a button" {
  set_time_limit(120s)
  tab = console_after(["The long stare", "Accept", "Accept"])
  by_fuel: List<Text> = ["Always accept | 303.3", "Your plan | 320.8", "Never fire | 371.0"]
  for expected in [by_fuel, by_fuel.reversed()] {
    tab.click(css(".comparison th button", text: "Fuel, g"))
    expect rows(tab, ".comparison", only: ["Plan", "Fuel, g"]) == expected
  }

  tab.click("Plan the rest")
  expect tab.count(css(".planner table")) == 4 and tab.count(css(".planner th button")) == 0
}

// The panel is at its narrowest on a phone, and just where it moves up beside the pictures.
test "the comparison can be read without scrolling sideways, even with a long name in it" {
  set_time_limit(120s)
  tab = open_console()
  tab.store(:local, "logbook", logbook_without_protected_lost)
  tab.resize(each(360, 1101), 800)
  expect tab.is_visible("Lost") and tab.is_visible("Protected lost")
  expect tab.is_visible("Try 2, no D from 00:00")
  if each(false, true) { tab.click(role(:button, "Protected lost")) }
  expect tab.texts(css(".comparison th")).size
    == tab.texts(css(".comparison tbody tr:first-child td")).size
  panel = tab.bounding_box(css(".comparison"))
  expect tab.bounding_boxes(css(".comparison :is(th, td)")).all(cell => is_within(cell, panel))
  expect not tab.overflows_horizontally(css(".comparison :has(table), .comparison :is(th, td)"))
}
