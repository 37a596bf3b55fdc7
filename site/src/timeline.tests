// The timeline's projections, observations and tooltips.
import test_tabs { BrowserTab, css, role, wait }
import ./steps { answer_or_go_on, console_after, open_console, press_each, run_until, text_of }

with test_tabs

// A trace's points, each of which is a minute and a negated speed, as in "0,-1900".
fn points(tab: BrowserTab, selector: Literal) -> List<Text> {
  path = tab.attribute(css(selector), "d") else panic("the trace has no path")
  path.words().list()[1..].map(point => "{point}")
}

test "the projection runs from the wheels' speeds now to the flagged limit" {
  tab = open_console()
  expect points(tab, ".projected .wheel-b").first() == "0,-1900"
  expect points(tab, ".projected .wheel-d").first() == "0,700"
  expect text_of(tab, ".limit-flag") == "A at limit 02:35"
  expect points(tab, ".projected .wheel-a").last() == "155,-6000"
}

test "the speeds that were projected are the ones that the dials then show" {
  set_time_limit(120s)
  tab = open_console()
  projected = points(tab, ".projected .wheel-c")[80]
  run_until(tab, "01:20")
  shown = text_of(tab, ".wheel-c .rpm").replace(",", "").to_int() else panic("not a speed")
  expect projected == "80,{-shown}"
  expect tab.attribute(css("#flown rect"), "width") == "80"
}

test "the preview leaves the projection at the proposal, and stops the wheels" {
  tab = open_console()
  preview = points(tab, ".previewed .wheel-a")
  expect preview[0] == points(tab, ".projected .wheel-a")[102]

  // What's left is a minute of sunlight, which has just come back.
  expect preview[5] == "107,12"
}

test "the console says that the wheels stay within their limit just when the projection does" {
  set_time_limit(120s)
  tab = open_console()
  tab.click("Fail wheel {each("A", "B", "C", "D")}")
  for _ in 0..each(3, 4) { tab.click("Accept") }
  while tab.is_visible("Accept") {
    tab.press_in("Proposed firing time", "end")
    tab.click("Accept")
  }

  traces = points(tab, ".projected .wheel-a")
    + points(tab, ".projected .wheel-b")
    + points(tab, ".projected .wheel-c")
    + points(tab, ".projected .wheel-d")
  expect tab.has_text(css(".advice"), "stay within their limit")
    == not traces.any(point => point.ends_with("6000"))
}

test "an observation can be protected and given up, until it ends" {
  tab = open_console()
  expect tab.count(css(".keep-out")) == 8
  tab.click("Protect Copernicus")
  expect tab.count(css(".keep-out")) == 9
  tab.click("Protect Shackleton")
  expect tab.count(css(".keep-out")) == 8
  run_until(tab, "00:38")
  expect tab.is_disabled("Protect Copernicus") and tab.count(css(".observation.kept")) == 1
}

test "the keyboard can bring up the times of an observation that has ended" {
  tab = console_after(["Next decision"])
  tab.focus("Protect Plato")
  tab.press("shift+tab")
  wait(1s)
  expect tab.texts(role(:tooltip)) == ["Pleiades, 01:22–01:40, routine"]
  tab.press("enter")
  expect tab.attribute("Protect Pleiades", "aria-pressed") == "false"
  expect not tab.has_text(css("body"), "can't be protected")
}

test "the keyboard can bring up why a firing is struck out" {
  tab = console_after(["Accept"])
  for _ in 0..3 { tab.press_in("Time of firing 1", "shift+right") }
  press_each(tab, ["tab", "shift+tab"])
  wait(1s)
  expect tab.texts(role(:tooltip)) == ["Safe mode calls this firing off."]
}

test "whatever has a tooltip can take the focus, all through a shift" {
  tab = console_after(["Accept"])
  for _ in 0..3 { tab.press_in("Time of firing 1", "shift+right") }
  loop {
    expect tab.count(css(".called-off [data-tip]")) == 1
    expect tab.count(css("[data-tip]")) == tab.count(css("[data-tip]:is(:enabled, [tabindex='0'])"))
    if text_of(tab, ".time") == "12:00" { break }
    answer_or_go_on(tab, "Skip")
  }
}
