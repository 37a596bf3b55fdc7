// When a shift is written to the logbook, which all of a browser's tabs share.
import test_tabs { wait }
import ./steps { answer_to_the_end, click_each, console_after, open_console, press_each, text_of }
import ./tables { tries }

with test_tabs

test "looking at a finished shift again erases no newer try from another tab" {
  set_time_limit(240s)
  first = open_console()
  answer_to_the_end(first, "Accept")

  second = open_console()
  for wheel in ["A", "B", "C", "D"] {
    second.click("Fail wheel {wheel}")
    answer_to_the_end(second, "Accept")
    second.click("Fly it again")
  }

  answer_to_the_end(second, "Skip")
  click_each(first, ["Landing sites", "First watch"])
  first.reload()
  expect tries(first) == [
    "Try 2, no A from 00:00 | 190.9",
    "Try 3, no B from 00:00 | 197.6",
    "Try 4, no C from 00:00 | 195.9",
    "Try 5, no D from 00:00 | 196.8",
    "Try 6 | 353.4",
  ]
}

// The logbook is emptied from outside, so that even a repeat of the newest try would show.
test "a shift is recorded as it reaches 12:00, and nothing that's done afterwards records it" {
  set_time_limit(120s)
  tab = console_after(["Accept", "Accept", "Accept"])
  expect tab.stored(:local, "logbook") is none
  if each(false, true) {
    tab.click("Next decision")
  } else {
    tab.set_frame_rate(4)
    click_each(tab, ["Fast", "Run"])
    wait(17s)
    expect text_of(tab, ".time") != "12:00" and tab.stored(:local, "logbook") is none
    wait(2s)
  }

  expect text_of(tab, ".time") == "12:00" and tries(open_console()) == ["Try 1 | 161.2"]
  tab.store(:local, "logbook", none)
  press_each(tab, ["n", "r", "a", "s", "?", "escape"])
  click_each(tab, [
    "Landing sites", "Next decision", "First watch", "First watch", "Keep my firings",
  ])

  wait(1s)
  expect tab.stored(:local, "logbook") is none
}
