// Adding a firing of one's own, by a click in the row or by the Fire button.
import test_tabs { BrowserTab, css, wait }
import ./steps { grab_at, open_console, row, text_of }

with test_tabs

fn console_after(labels: [Text]) -> BrowserTab {
  tab = open_console()
  tab.resize(1280, 900)
  for label in labels { tab.click(label) }
  tab
}

// It waits first, so that this isn't the second half of a double click.
fn click_at(tab: BrowserTab, minute: F64) {
  wait(1s)
  grab_at(tab, minute)
  tab.pointer_up()
}

fn notices(tab: BrowserTab) -> List<Text> { tab.texts(css("[data-kind]")) }

test "sliding off a cancel button or onto one changes nothing, and a plain click still adds" {
  set_time_limit(120s)
  tab = console_after(["Accept", "Accept", "Accept"])
  cancel = "Cancel the firing at 01:42"
  tab.point_at(cancel, 11.0, 12.0)
  tab.pointer_down()
  tab.point_at(cancel, 31.0, 12.0)
  tab.pointer_up()
  expect text_of(tab, ".accepted") == "01:42 | 04:58 | 08:43"

  wait(1s)
  grab_at(tab, 170.0)
  tab.point_at(cancel, 11.0, 12.0)
  tab.pointer_up()
  expect text_of(tab, ".accepted") == "01:42 | 04:58 | 08:43"
  expect row(tab, 0) == "Your plan | 161.2 | 18 | 0 | 0"

  click_at(tab, 205.0)
  expect text_of(tab, ".accepted") == "01:42 | 04:58 | 08:43 | 03:20" and notices(tab).is_empty()
  expect row(tab, 0) == "Your plan | 175.9 | 17 | 1 | 0"
}
