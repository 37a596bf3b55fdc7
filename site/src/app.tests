// The page as a whole: a first shift, its size, its help, its keys and double clicks.
import test_tabs { css, open_tab, wait }
import ./steps { click_each, console_after, open_console, text_of }

with test_tabs

test "the first shift in the README runs as it's shown there" {
  tab = open_console()
  expect text_of(tab, ".reason").starts_with("Wheel A reaches its limit at 02:35.")
  expect text_of(tab, ".headline, .costs dd").starts_with("01:42–01:52 | 48.6 g |")
  tab.click("Next decision")
  expect text_of(tab, ".time") == "01:42" and tab.is_visible("Holding for your answer")
  click_each(tab, ["Accept", "Next decision"])
  expect text_of(tab, ".time") == "04:58" and text_of(tab, ".totals dd") == "48.6 g | 8 | 0 | 10"
  tab.click("Accept")
  expect text_of(tab, ".headline, .costs dd").starts_with("08:43–08:53 | 55.7 g |")
  click_each(tab, ["Earlier", "Earlier"])
  expect text_of(tab, ".headline, .costs dd").starts_with("08:00–08:10 | 43.7 g |")
  click_each(tab, ["Accept", "Next decision"])
  expect text_of(tab, ".time") == "12:00" and text_of(tab, ".headline") == "You beat the console"
  expect text_of(tab, ".reason")
    == "You kept 18 pictures on 149.2 g. Accepting every proposal keeps 18 pictures on 161.2 g."
}

test "the page fits a phone, where the timeline scrolls to follow the clock" {
  tab = open_tab("/")
  tab.resize(360, 740)
  for _ in 0..2 { tab.click("Accept") }
  tab.click("Next decision")
  wait(100ms)
  expect not tab.overflows_horizontally(css("html"))
  expect 0.0 < tab.bounding_box(css(".cursor")).x < 200.0
}

test "the page survives someone pressing things at random" {
  set_time_limit(120s)
  tab = open_tab("/")
  tab.set_frame_rate(4)
  tab.run_random_steps(150)
}

test "the help explains the planner, and Protected lost" {
  tab = console_after(["How it works"])
  expect tab.is_visible("What the planner does") and tab.is_visible("What Protected lost counts")
}

test "the keys in the help do what it says" {
  tab = open_console()
  tab.press("s")
  tab.press("n")
  expect text_of(tab, ".time") == "02:28"
  tab.press("a")
  expect text_of(tab, ".accepted") == "02:28"
  tab.press("r")
  expect tab.is_visible("Pause")
  tab.press("?")
  expect tab.is_visible("Accept the proposal")
  tab.click("Got it")
  expect tab.is_visible("Run") and not tab.is_visible("Accept the proposal")
}

test "a double click does what one click does, on each button that answers or can't be taken back" {
  set_time_limit(120s)
  labels: List<Text> = each(
    ["Accept"],
    ["Skip"],
    ["Skip", "Skip", "Propose it again"],
    ["Add a firing"],
    ["Add a firing", "Add a firing", "Cancel the firing at 00:00"],
    ["Fail wheel A"],
    ["Next decision"],
    ["Skip", "Skip", "Next decision"],
    ["The long stare", "Accept", "Accept", "Unprotect Impact site"],
  )

  (once, twice) = (open_console(), open_console())
  click_each(once, labels)
  for index, label in labels {
    if index < labels.size - 1 { twice.click(label) } else { twice.double_click(label) }
  }

  expect text_of(twice, ".time, .advice, .firing") == text_of(once, ".time, .advice, .firing")
}
