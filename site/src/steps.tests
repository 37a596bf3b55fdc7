// Steps that the page tests share.
import test_tabs { BoundingBox, BrowserTab, css, open_tab, wait }

// At this frame rate and the normal pace, each frame is one minute of the shift.
pub fn open_console() -> BrowserTab {
  tab = open_tab("/")
  tab.set_frame_rate(10)
  tab
}

pub fn console_after(labels: [Text]) -> BrowserTab {
  tab = open_console()
  click_each(tab, labels)
  tab
}

pub fn click_each(tab: BrowserTab, labels: [Text]) {
  for label in labels { tab.click(label) }
}

pub fn press_each(tab: BrowserTab, keys: [Text]) {
  for key in keys { tab.press(key) }
}

pub fn press_each_in(tab: BrowserTab, target: Str, keys: [Text]) {
  for key in keys { tab.press_in(target, key) }
}

pub fn text_of(tab: BrowserTab, selector: Literal) -> Text { tab.texts(css(selector)).join(" | ") }

pub fn run_until(tab: BrowserTab, time: Str) {
  tab.click("Run")
  for _ in 0..2000 {
    if text_of(tab, ".time") == time { break }
    wait(50ms)
  }

  tab.click("Pause")
  expect text_of(tab, ".time") == time
}

// `answer` is Accept or Skip, which is pressed if there's a proposal.
pub fn answer_or_go_on(tab: BrowserTab, answer: Str) {
  tab.click(if tab.is_visible(answer) { answer } else { "Next decision" })
}

pub fn answer_to_the_end(tab: BrowserTab, answer: Str) {
  while text_of(tab, ".time") != "12:00" { answer_or_go_on(tab, answer) }
}

// Puts the pointer over the row of firings, at a minute of the shift.
pub fn point_at_minute(tab: BrowserTab, minute: F64) {
  tab.point_at(css("#firings"), tab.bounding_box(css("#firings")).width * minute / 720.0, 14.0)
}

pub fn grab_at(tab: BrowserTab, minute: F64) {
  point_at_minute(tab, minute)
  tab.pointer_down()
}

// Whether all of `inner` is within `outer`, but for rounding.
pub fn is_within(inner: BoundingBox, outer: BoundingBox) -> Bool {
  outer.x - 0.1 <= inner.x
    and inner.x + inner.width <= outer.x + outer.width + 0.1
    and outer.y - 0.1 <= inner.y
    and inner.y + inner.height <= outer.y + outer.height + 0.1
}

pub fn are_apart(boxes: [BoundingBox]) -> Bool {
  boxes.all(box => boxes.count(other => box.overlaps(other)) == 1)
}

// This is what the page stored before it counted protected losses.
pub const logbook_without_protected_lost = `{"entries":[`
  + `{"number":1,"attempt":{"mission":"First watch",`
  + `"score":{"fuel":162.6,"kept":17,"lost":1,"safe_modes":0,"nudge":424}}},`
  + `{"number":2,"attempt":{"mission":"First watch","failure":{"wheel":"d","minute":0},`
  + `"score":{"fuel":196.8,"kept":18,"lost":0,"safe_modes":0,"nudge":386}}}]}`
