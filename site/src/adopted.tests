// What the console's proposals say once a plan has been adopted.
import test_tabs { BrowserTab, css }
import ./steps { answer_to_the_end, click_each, console_after, is_within, open_console, text_of }
import ./tables { plans, rows }

with test_tabs

fn highlighted(tab: BrowserTab) -> Text { text_of(tab, ".advice .primary") }

fn says_to_skip(tab: BrowserTab, limit: Str) -> Bool {
  tab.is_visible("The plan that you adopted skips this, and lets safe mode begin at {limit}.")
    and highlighted(tab) == "Skip"
}

fn is_plain_proposal(tab: BrowserTab) -> Bool {
  not text_of(tab, ".advice").contains("adopted") and highlighted(tab) == "Accept"
}

test "a proposal says that the adopted plan skips it, but not in another mission or a new shift" {
  set_time_limit(120s)
  tab = console_after(["The long stare", "Plan the rest", "Adopt"])
  expect text_of(tab, ".accepted") == "00:38 | 07:32 | 09:10"
  expect text_of(tab, ".headline") == "02:40–02:50" and says_to_skip(tab, "04:20")
  tab.click("First watch")
  expect is_plain_proposal(tab)
  tab.click("The long stare")
  expect says_to_skip(tab, "04:20")
  tab.click("Next decision")
  expect text_of(tab, ".time") == "02:40" and tab.is_visible("Holding for your answer")
  expect says_to_skip(tab, "04:20")

  answer_to_the_end(tab, "Skip")
  expect plans(tab)[0] == "You | 280.5 | 15 | 1 | 1"
  tab.click("Keep my firings")
  expect text_of(tab, ".headline") == "02:40–02:50" and is_plain_proposal(tab)
}

test "a plan that was adopted on three wheels has its own limit, and skipping gives its figures" {
  set_time_limit(120s)
  tab = console_after(["The long stare", "Fail wheel C", "Plan the rest", "Adopt"])
  expect says_to_skip(tab, "04:36")
  answer_to_the_end(tab, "Skip")
  expect plans(tab)[0] == "You | 340.2 | 13 | 3 | 3"
}

test "the sentence goes with a change to the plan and returns when it's undone, and Accept works" {
  set_time_limit(120s)
  tab = console_after(["The long stare", "Plan the rest", "Adopt"])
  tab.press_in("Time of firing 3", "right")
  expect text_of(tab, ".accepted") == "00:38 | 07:32 | 09:11" and is_plain_proposal(tab)
  tab.press_in("Time of firing 3", "left")
  expect says_to_skip(tab, "04:20")
  tab.click("Protect Earthrise")
  expect is_plain_proposal(tab)
  tab.click("Protect Earthrise")
  expect says_to_skip(tab, "04:20")
  tab.click("Accept")
  expect plans(tab)[0] == "Your plan | 276.2 | 14 | 2 | 2"
}

test "the sentence lasts through moving and skipping the proposal, and goes when a wheel fails" {
  set_time_limit(120s)
  tab = console_after(["The long stare", "Plan the rest", "Adopt", "Earlier"])
  expect text_of(tab, ".headline") == "02:35–02:45" and says_to_skip(tab, "04:20")
  tab.click("Skip")
  expect text_of(tab, ".headline") == "You skipped the last gap"
  tab.click("Propose it again")
  expect text_of(tab, ".headline") == "02:40–02:50" and says_to_skip(tab, "04:20")
  tab.click("Fail wheel A")
  expect text_of(tab, ".headline") == "02:33–02:43" and is_plain_proposal(tab)
  expect text_of(tab, ".reason").contains("reaches its limit at 03:05.")
  expect plans(tab)[0] == "Your plan | 421.2 | 13 | 3 | 3"
}

test "the sentence and the answers fit a phone" {
  set_time_limit(120s)
  tab = console_after(["The long stare", "Plan the rest", "Adopt"])
  tab.resize(360, 740)
  expect says_to_skip(tab, "04:20") and not tab.overflows_horizontally(css("html, .advice"))
  panel = tab.bounding_box(css(".console"))
  expect tab.bounding_boxes(css(".adopted, .advice button")).all(box => is_within(box, panel))
}

test "whoever adopts a plan, and then presses what's highlighted, ends on the figures that it gave" {
  set_time_limit(120s)
  tab = open_console()
  labels: List<Text> = each(
    ["Skip", "Next decision"],
    ["Landing sites", "Protect Von Kármán", "Protect Marius Hills", "Protect Haworth"],
    ["The long stare", "Accept", "Next decision"],
  )

  click_each(tab, labels)
  if each(false, true) { tab.click("Fail wheel B") }
  tab.click("Plan the rest")
  promised = rows(tab, ".figures")[0]
  tab.click("Adopt")
  while text_of(tab, ".time") != "12:00" {
    tab.click(
      if tab.is_visible("Holding for your answer") { highlighted(tab) } else { "Next decision" }
    )
  }

  expect plans(tab)[0] == promised.replace("This plan", "You")
}
