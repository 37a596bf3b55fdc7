// Changing missions, starting over and leaving the page.
import test_tabs { css, wait }
import ./steps { answer_to_the_end, console_after, text_of }

with test_tabs

test "each mission keeps its shift while another is open" {
  tab = console_after(["Next decision", "Accept", "Run", "Landing sites"])
  wait(1s)
  expect text_of(tab, ".time") == "00:00" and tab.count(css(".accepted")) == 0
  tab.click("Add a firing")
  tab.click("First watch")
  expect text_of(tab, ".time") == "01:42" and text_of(tab, ".accepted") == "01:42"
  tab.click("Landing sites")
  expect text_of(tab, ".time") == "00:00" and text_of(tab, ".accepted") == "00:00"
}

test "starting over asks first, if there's anything to lose" {
  tab = console_after(["Start over"])
  expect not tab.is_visible("Start this shift over?")
  tab.click("Fail wheel A")
  tab.click("Start over")
  expect tab.is_visible("Start this shift over?")
  tab.press("escape")
  expect tab.is_visible("Failed")
  tab.click("Start over")
  tab.click("Throw them away")
  expect not tab.is_visible("Failed")
}

test "the browser asks before a reload throws away a shift, even one in another mission" {
  tab = console_after(["Landing sites"])
  tab.reload()
  expect tab.browser_messages().is_empty()
  tab.click(each("Accept", "Earlier", "Skip", "Next decision", "Fail wheel A", "Protect Plato"))
  if each(false, true) { tab.click("Landing sites") }
  tab.reload()
  expect tab.browser_messages() == ["Leave site?"]
}

test "the browser doesn't ask about a shift that's in the logbook, or has been thrown away" {
  tab = console_after(["Accept", "Landing sites", "First watch", "Start over", "Throw them away"])
  tab.reload()
  answer_to_the_end(tab, "Accept")
  tab.reload()
  expect tab.browser_messages().is_empty()
}
