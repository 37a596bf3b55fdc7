// When a shift is written to the logbook, which all of a browser's tabs share.
import test_tabs
import ./steps { accept_to_the_end, open_console, skip_to_the_end, tries }

with test_tabs

test "looking at a finished shift again erases no newer try from another tab" {
  set_time_limit(240s)
  first = open_console()
  accept_to_the_end(first)

  second = open_console()
  for wheel in ["A", "B", "C", "D"] {
    second.click("Fail wheel {wheel}")
    accept_to_the_end(second)
    second.click("Fly it again")
  }

  skip_to_the_end(second)
  for label in ["Landing sites", "First watch"] { first.click(label) }
  first.reload()
  expect tries(first) == [
    "Try 2, no A from 00:00 | 190.9",
    "Try 3, no B from 00:00 | 197.6",
    "Try 4, no C from 00:00 | 195.9",
    "Try 5, no D from 00:00 | 196.8",
    "Try 6 | 353.4",
  ]
}
