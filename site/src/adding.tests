// Adding a firing of one's own, by a click in the row or by the Fire button.
import test_tabs { BrowserTab, css, wait }
import ./steps {
  answer_or_go_on, click_each, console_after, grab_at, point_at_minute, run_until, text_of,
}
import ./tables { plans }

with test_tabs

// It waits first, so that this isn't the second half of a double click.
fn click_at(tab: BrowserTab, minute: F64) {
  wait(1s)
  grab_at(tab, minute)
  tab.pointer_up()
}

// Each ends with the button that dismisses it.
fn notices(tab: BrowserTab) -> List<Text> {
  tab.texts(css(".toast")).map(it => it.replace(" ×", ""))
}

test "sliding off a cancel button or onto one changes nothing, and a plain click still adds" {
  set_time_limit(120s)
  tab = console_after(["Accept", "Accept", "Accept"])
  tab.resize(1280, 900)
  cancel = "Cancel the firing at 01:42"
  tab.point_at(cancel, 11.0, 12.0)
  tab.pointer_down()
  tab.point_at(cancel, 31.0, 12.0)
  tab.pointer_up()
  expect text_of(tab, ".accepted") == "01:42 | 04:58 | 08:43"

  wait(1s)
  grab_at(tab, 170.0)
  tab.point_at(cancel, 11.0, 12.0)
  tab.pointer_up()
  expect text_of(tab, ".accepted") == "01:42 | 04:58 | 08:43"
  expect plans(tab)[0] == "Your plan | 161.2 | 18 | 0 | 0"

  click_at(tab, 205.0)
  expect text_of(tab, ".accepted") == "01:42 | 04:58 | 08:43 | 03:20" and notices(tab).is_empty()
  expect plans(tab)[0] == "Your plan | 175.9 | 17 | 1 | 0"
}

// The bare row is last, since a firing that's added there covers that spot.
type Spot = cancel_button | handle | flown_tag | chart | bare_row

fn point_at_spot(tab: BrowserTab, spot: Spot) {
  match spot {
    :cancel_button => tab.point_at(css(".accepted button"), 11.0, 12.0)
    :handle => tab.point_at("Proposed firing time", 11.0, 12.0)
    :flown_tag => tab.point_at(css(".tag.done"), 11.0, 12.0)
    :chart => tab.point_at(css(".rows"), 900.0, 150.0)
    :bare_row => point_at_minute(tab, 660.0)
  }
}

test "a firing is added just when the pointer is both pressed and let go on the bare row" {
  set_time_limit(120s)
  tab = console_after(["Accept", "Next decision", "Accept"])
  tab.resize(1280, 900)
  pressed = each(Spot.all)
  for released in Spot.all {
    // That's a plain click, which cancels the firing.
    if (pressed, released) == (:cancel_button, :cancel_button) { continue }
    before = tab.count(css(".accepted"))
    wait(1s)
    point_at_spot(tab, pressed)
    tab.pointer_down()
    point_at_spot(tab, released)
    tab.pointer_up()
    added = if (pressed, released) == (:bare_row, :bare_row) { 1 } else { 0 }
    expect (released, tab.count(css(".accepted")) - before) == (released, added)
  }
}

// The long stare is protected from 02:50 to 07:24, with no ten minutes clear.
const long_stare: List<Text> = ["The long stare", "Accept", "Accept"]

test "a click adds the nearest firing only if its middle is within 20 minutes" {
  set_time_limit(120s)
  tab = console_after(long_stare)
  tab.resize(1280, 900)
  click_at(tab, 330.0)
  expect notices(tab) == ["No room for a firing near 05:30. The nearest is at 07:24."]
  click_at(tab, 428.0)
  expect tab.is_visible("No room for a firing near 07:08. The nearest is at 07:24.")
  expect text_of(tab, ".accepted") == "01:12 | 02:40"
  expect plans(tab)[0] == "Your plan | 320.8 | 12 | 4 | 2"

  click_at(tab, 429.0)
  expect text_of(tab, ".accepted") == "01:12 | 02:40 | 07:24"
  expect plans(tab)[0] == "Your plan | 372.5 | 13 | 3 | 2"
}

fn tap_at(tab: BrowserTab, minute: F64) {
  wait(1s)
  lane = css("#firings")
  tab.finger_down(lane, tab.bounding_box(lane).width * minute / 720.0, 14.0)
  tab.finger_up()
}

test "a tap is refused where a click is, and adds a firing where there's room" {
  set_time_limit(120s)
  tab = console_after(long_stare)
  tab.resize(1280, 900)
  tap_at(tab, 330.0)
  expect notices(tab) == ["No room for a firing near 05:30. The nearest is at 07:24."]
  expect text_of(tab, ".accepted") == "01:12 | 02:40"
  tap_at(tab, 435.0)
  expect text_of(tab, ".accepted") == "01:12 | 02:40 | 07:24"
}

test "Fire takes the first room however far off, and says so unless that's now" {
  set_time_limit(120s)
  tab = console_after(["Add a firing"])
  expect text_of(tab, ".accepted") == "00:00" and notices(tab).is_empty()
  click_each(tab, ["The long stare", "Accept", "Next decision", "Accept"])
  run_until(tab, "03:00")
  tab.click("Add a firing")
  expect text_of(tab, ".accepted") == "01:12 | 02:40 | 07:24"
  expect notices(tab) == ["No room now, so the firing is at 07:24."]
}

test "a click in the row adds a firing, but not in the past" {
  tab = console_after(["Next decision"])
  grab_at(tab, 10.0)
  tab.pointer_up()
  expect tab.count(css(".accepted")) == 0 and tab.has_text(css("body"), "That time has passed")
  grab_at(tab, 205.2)
  tab.pointer_up()
  expect text_of(tab, ".accepted") == "03:20"
}

test "neither Fire nor a click adds a firing once the shift has no room left" {
  set_time_limit(120s)
  tab = console_after(["Landing sites"])
  while text_of(tab, ".time") != "11:51" { answer_or_go_on(tab, "Skip") }
  if each(false, true) { click_at(tab, 715.0) } else { tab.click("Add a firing") }
  expect notices(tab) == ["There's no room left for another firing."]
  expect tab.count(css(".accepted")) == 0
}
