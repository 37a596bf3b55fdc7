import test_tabs { css, open_tab, wait }

with test_tabs

test "the clock runs at the chosen pace, and stops when it's paused" {
  tab = open_tab("/")
  wait(1s)
  expect tab.texts(css(".time")) == ["00:00"]
  tab.click("Run")
  wait(2050ms)
  expect tab.texts(css(".time")) == ["00:20"]
  tab.click("Fast")
  wait(1s)
  tab.click("Pause")
  wait(1s)
  expect tab.texts(css(".time")) == ["01:00"]
}

test "the orbit shows where the craft is and what it's doing" {
  tab = open_tab("/")
  expect tab.texts(css(".doing")) == ["Coasting"] and tab.count(css(".beam")) == 0
  tab.click("Run")
  wait(1250ms)
  expect tab.texts(css(".doing")) == ["Turning"]
  wait(1s)
  expect tab.texts(css(".doing")) == ["Observing Copernicus"] and tab.count(css(".beam")) == 1
  expect tab.is_visible("In sunlight")

  // At 01:42 it's 306 degrees past the pole, and tilted by 88 on its way back from the Pleiades.
  tab.click("Next decision")
  expect tab.texts(css(".time")) == ["01:42"] and tab.is_visible("In shadow")
  expect tab.attribute(css(".orbiter"), "transform") == "rotate(-396) translate(150) rotate(-268)"
}

test "the page fits a phone, where the timeline scrolls to follow the clock" {
  tab = open_tab("/")
  tab.resize(360, 740)
  for _ in 0..2 { tab.click("Accept") }
  tab.click("Next decision")
  wait(100ms)
  expect not tab.overflows_horizontally(css("html"))
  expect 0.0 < tab.bounding_box(css(".cursor")).x < 200.0
}

test "the page survives someone pressing things at random" {
  set_time_limit(120s)
  tab = open_tab("/")
  tab.set_frame_rate(4)
  tab.run_random_steps(150)
}
