// Reads back where the dots and the names on the plot are drawn.
import random
import test_tabs { css }
import ./steps {
  answer_to_the_end, are_apart, click_each, console_after, is_within, open_console, text_of,
}

with test_tabs

const names = ".dot:not(.by-earlier) text"

test "the trainee's name isn't printed over the console's when their dots are close" {
  tab = console_after(["The long stare", "Accept", "Accept"])
  expect text_of(tab, names) == "Never fire | Always accept | Your plan"
  expect are_apart(tab.bounding_boxes(css(names)))
}

test "the four names are apart and on the plot at 12:00, even when dots coincide" {
  set_time_limit(240s)
  tab = open_console()
  (width, labels): (Int, List<Text>) = each(
    (1280, ["Plan the rest", "Adopt"]),
    (360, ["Accept", "Accept", "Accept"]),
    (800, ["The long stare"]),
    (360, ["Landing sites", "Fail wheel D", "Plan the rest", "Adopt"]),
  )

  click_each(tab, labels)
  answer_to_the_end(tab, "Skip")
  tab.resize(width, 800)
  boxes = tab.bounding_boxes(css(names))
  plot = tab.bounding_box(css(".comparison svg[role=img]"))
  expect text_of(tab, names) == "Planner | Never fire | Always accept | You"
  expect are_apart(boxes) and boxes.all(box => is_within(box, plot))
}

test "the names are apart and on the plot, however a plan is made" {
  set_time_limit(240s)
  tab = open_console()
  (width, mission) = each((1280, "First watch"), (800, "Landing sites"), (360, "The long stare"))
  tab.resize(width, 800)
  tab.click(mission)
  if each(false, true) { tab.click("Fail wheel D") }
  var rng = random.new(width)
  for _ in 0..10 {
    boxes = tab.bounding_boxes(css(names))
    plot = tab.bounding_box(css(".comparison svg[role=img]"))
    expect boxes.size == if text_of(tab, ".time") == "12:00" { 4 } else { 3 }
    expect are_apart(boxes) and boxes.all(box => is_within(box, plot))
    if tab.is_visible("Accept") {
      if rng.below(3) == 0 { tab.press_in("Proposed firing time", "home") }
      tab.press("a")
    } else {
      tab.press("n")
    }
  }
}

// The axes run from 0 to 400 g over 34 to 440, and from 13 to 18 pictures over 170 to 24.
test "the dots are where the table's figures put them" {
  tab = open_console()
  expect tab.attribute(css(".by-console"), "transform") == "translate(197.6 24)"
  expect tab.attribute(css(".by-nobody"), "transform") == "translate(392.7 140.8)"
}
