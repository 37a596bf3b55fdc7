// The tries that are stored in the logbook, which all of a browser's tabs share.
import test_tabs { css, wait }
import ./steps {
  answer_to_the_end, click_each, console_after, logbook_without_protected_lost, open_console,
  press_each, text_of,
}
import ./tables { plans, tries }

with test_tabs

test "looking at a finished shift again erases no newer try from another tab" {
  set_time_limit(240s)
  first = open_console()
  answer_to_the_end(first, "Accept")

  second = open_console()
  for wheel in ["A", "B", "C", "D"] {
    second.click("Fail wheel {wheel}")
    answer_to_the_end(second, "Accept")
    second.click("Fly it again")
  }

  answer_to_the_end(second, "Skip")
  click_each(first, ["Landing sites", "First watch"])
  first.reload()
  expect tries(first) == [
    "Try 2, no A from 00:00 | 190.9",
    "Try 3, no B from 00:00 | 197.6",
    "Try 4, no C from 00:00 | 195.9",
    "Try 5, no D from 00:00 | 196.8",
    "Try 6 | 353.4",
  ]
}

// The logbook is emptied from outside, so that even a repeat of the newest try would show.
test "a shift is recorded as it reaches 12:00, and nothing that's done afterwards records it" {
  set_time_limit(120s)
  tab = console_after(["Accept", "Accept", "Accept"])
  expect tab.stored(:local, "logbook") is none
  if each(false, true) {
    tab.click("Next decision")
  } else {
    tab.set_frame_rate(4)
    click_each(tab, ["Fast", "Run"])
    wait(17s)
    expect text_of(tab, ".time") != "12:00" and tab.stored(:local, "logbook") is none
    wait(2s)
  }

  expect text_of(tab, ".time") == "12:00" and tries(open_console()) == ["Try 1 | 161.2"]
  tab.store(:local, "logbook", none)
  press_each(tab, ["n", "r", "a", "s", "?", "escape"])
  click_each(tab, [
    "Landing sites", "Next decision", "First watch", "First watch", "Keep my firings",
  ])

  wait(1s)
  expect tab.stored(:local, "logbook") is none
}

test "a finished shift is kept for comparison, once, even after a reload" {
  tab = console_after(["Earlier"])
  answer_to_the_end(tab, "Accept")
  expect tab.count(css(".dot")) == 4 and tab.count(css(".by-earlier")) == 0
  tab.click("Landing sites")
  expect tab.count(css(".dot")) == 3
  tab.click("First watch")
  tab.reload()
  expect tab.count(css(".dot")) == 4 and plans(tab)[3] == "Try 1 | 162.6 | 17 | 1 | 0"
}

test "a try is stored under the names that earlier tries have" {
  tab = console_after(["Fail wheel D"])
  answer_to_the_end(tab, "Accept")
  expect tab.stored(:local, "logbook")
    == `{"entries":[{"number":1,"attempt":{"mission":"First watch",`
      + `"failure":{"wheel":"d","minute":0},`
      + `"score":{"fuel":196.8,"kept":18,"lost":0,"protected_lost":0,"safe_modes":0,"nudge":386},`
      + `"is_helped":false}}]}`
}

test "a logbook that can't be read is ignored" {
  tab = open_console()
  tab.store(:local, "logbook", "nonsense")
  tab.reload()
  expect tab.count(css(".dot")) == 3
}

test "a try from before protected losses were counted still shows, and isn't repeated by a new one" {
  tab = open_console()
  tab.store(:local, "logbook", logbook_without_protected_lost)
  tab.reload()
  tab.click("Earlier")
  answer_to_the_end(tab, "Accept")
  expect plans(tab)[0] == "You | 162.6 | 17 | 1 | 0"
    and plans(tab)[4] == "Try 1 | 162.6 | 17 | 1 | –"
  tab.reload()
  expect plans(tab)[3] == "Try 1 | 162.6 | 17 | 1 | –"
  expect plans(tab)[4] == "Try 2, no D from 00:00 | 196.8 | 18 | 0 | –"
  expect plans(tab)[5] == "Try 3 | 162.6 | 17 | 1 | 0"
}

// This is what the page stored before it had a planner.
const logbook_without_help = `{"entries":[{"number":1,"attempt":{"mission":"First watch",`
  + `"failure":{"wheel":"d","minute":0},`
  + `"score":{"fuel":196.8,"kept":18,"lost":0,"protected_lost":0,"safe_modes":0,"nudge":386}}}]}`

test "a try that was stored before is unhelped, and a helped one names its failure first" {
  tab = open_console()
  tab.store(:local, "logbook", logbook_without_help)
  tab.reload()
  click_each(tab, ["Fail wheel D", "Plan the rest", "Close"])
  answer_to_the_end(tab, "Accept")
  tab.reload()
  expect tries(tab)
    == ["Try 1, no D from 00:00 | 196.8", "Try 2, no D from 00:00, with help | 196.8"]
}
