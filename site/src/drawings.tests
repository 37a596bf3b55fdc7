// Reads back where things are drawn. The timeline's 720 minutes are 100% of its width.
import test_tabs { BrowserTab, css, open_tab, wait }
import ./steps { console_after, open_console, text_of }

with test_tabs

fn has_style(tab: BrowserTab, selector: Literal, style: Str) -> Bool {
  (tab.attribute(css(selector), "style") else "").contains(style)
}

test "the proposal, the limit and the clock are at their times on the timeline" {
  tab = open_console()
  expect has_style(tab, ".proposed", "left: 14.167%")
    and has_style(tab, ".proposed", "width: 1.389%")
  expect has_style(tab, ".limit-flag", "left: 21.528%")
    and has_style(tab, ".limit-flag", "top: 4.55%")
  tab.click("Next decision")
  expect has_style(tab, ".cursor", "left: 14.167%")
}

test "safe mode is drawn once nothing stands in its way, and stays after it has happened" {
  tab = open_console()
  expect tab.count(css(".safe-mode")) == 0
  for _ in 0..2 { tab.click("Skip") }
  expect has_style(tab, ".safe-mode", "left: 21.528%")
    and has_style(tab, ".safe-mode", "width: 6.25%")
  for _ in 0..2 { tab.click("Next decision") }
  expect tab.count(css(".safe-mode")) == 1 and has_style(tab, ".safe-mode", "left: 21.528%")
  expect tab.attribute(css(".observation.lost[aria-label*=Clavius]"), "aria-pressed") == "false"
  expect tab.count(css(".observation.lost")) == 2
}

test "the coming lap is marked along the orbit" {
  tab = open_console()

  // Copernicus is from 138 to 204 degrees round, and the proposal from 36 to 45, where the marks
  // end.
  expect tab.attribute(css(".mark:first-of-type"), "d")
    == "M -111.5 -100.4 A 150 150 0 0 0 -137.0 61.0"
  expect tab.attribute(css(".mark.tentative"), "d") == "M 121.4 -88.2 A 150 150 0 0 0 106.1 -106.1"
}

test "a firing shifts the drawn orbit the way that it was nudged" {
  tab = console_after(["Accept", "Next decision"])

  // That's 141 m to the left and 30 m up.
  expect tab.attribute(css(".nudged"), "transform") == "translate(-2.82 -0.6)"
}

test "a wheel's speed turns red past the caution speed" {
  tab = open_console()
  expect tab.count(css(".hot")) == 0
  tab.click("Next decision")
  expect text_of(tab, ".hot .rpm") == "5,362"
}

test "the orbit shows where the craft is and what it's doing" {
  tab = open_tab("/")
  expect tab.texts(css(".doing")) == ["Coasting"] and tab.count(css(".beam")) == 0
  tab.click("Run")
  wait(1250ms)
  expect tab.texts(css(".doing")) == ["Turning"]
  wait(1s)
  expect tab.texts(css(".doing")) == ["Observing Copernicus"] and tab.count(css(".beam")) == 1
  expect tab.is_visible("In sunlight")

  // At 01:42 it's 306 degrees past the pole, and tilted by 88 on its way back from the Pleiades.
  tab.click("Next decision")
  expect tab.texts(css(".time")) == ["01:42"] and tab.is_visible("In shadow")
  expect tab.attribute(css(".orbiter"), "transform") == "rotate(-396) translate(150) rotate(-268)"
}
