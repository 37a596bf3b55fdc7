// The verdict and the hint at 12:00.
import test_tabs { BrowserTab, css }
import ./steps { answer_to_the_end, console_after, open_console, text_of }
import ./tables { plans, rows }

with test_tabs

fn frame(tab: BrowserTab, name: Str) -> List<Text> {
  tab.texts(css("li figcaption", showing: name))
}

fn hint(tab: BrowserTab) -> Text { text_of(tab, ".advice .muted") }

test "throwing away a protected picture doesn't beat the console" {
  tab = console_after(["Landing sites", "Protect Taurus-Littrow"])
  answer_to_the_end(tab, "Accept")
  expect tab.count(css(".accepted")) == 4 and text_of(tab, ".headline") == "A different trade"
  expect text_of(tab, ".reason")
    == "You kept 23 pictures on 202.8 g, and lost 1 protected picture. "
      + "Accepting every proposal keeps 21 pictures on 246.0 g."
  expect hint(tab)
    == "You gave up Taurus-Littrow, which was protected when the mission was handed over. "
      + "Try firing in a gap, or over a routine picture."
  expect frame(tab, "Taurus-Littrow") == ["Taurus-Littrow Protected, lost to a firing"]

  tab.reload()
  tab.click("Landing sites")
  expect plans(tab)[3] == "Try 1 | 202.8 | 23 | 1 | 1"
}

test "losing only a routine picture can still beat the console" {
  tab = console_after(["Landing sites", "Protect Moscoviense"])
  answer_to_the_end(tab, "Accept")
  expect tab.count(css(".accepted")) == 4 and text_of(tab, ".headline") == "You beat the console"
  expect text_of(tab, ".reason")
    == "You kept 23 pictures on 204.3 g. Accepting every proposal keeps 21 pictures on 246.0 g."
  expect frame(tab, "Tycho") == ["Tycho Lost to a firing"]
}

test "losing fewer protected pictures on more fuel is a trade" {
  tab = console_after([
    "The long stare",
    "Protect Rising plume",
    "Accept",
    "Accept",
    "Accept",
    "Skip",
    "Skip",
  ])

  answer_to_the_end(tab, "Skip")
  expect text_of(tab, ".accepted") == "01:12 | 04:20 | 07:24"
  expect text_of(tab, ".headline") == "A different trade"
  expect text_of(tab, ".reason")
    == "You kept 14 pictures on 307.0 g, and lost 1 protected picture. "
      + "Accepting every proposal keeps 14 pictures on 303.3 g, and loses 2 protected pictures."
  expect frame(tab, "Amundsen") == ["Amundsen Lost to safe mode"]
}

// Shackleton is from 00:52 to 01:12, Plato from 02:02 to 02:28, and Earthrise from 03:56 to 04:18.
test "the hint names every protected picture that was given up" {
  set_time_limit(120s)
  tab = console_after(["Protect Shackleton", "Protect Plato", "Protect Earthrise"])
  for number, tens in [6, 12, 22] {
    tab.press_in("Add a firing", "enter")
    for _ in 0..tens { tab.press_in("Time of firing {number + 1}", "shift+right") }
  }

  expect text_of(tab, ".accepted") == "01:00 | 02:10 | 04:00"
  answer_to_the_end(tab, "Accept")
  expect text_of(tab, ".reason").contains(", and lost 3 protected pictures. ")
  expect hint(tab).starts_with("You gave up Shackleton, Plato and Earthrise, which were protected")
}

test "after a safe mode the hint is about that, whatever was lost" {
  tab = open_console()
  answer_to_the_end(tab, "Skip")
  expect text_of(tab, ".reason").contains(", and lost 2 protected pictures. ")
  expect hint(tab).starts_with("Safe mode is the costly way to unload.")
}

test "the hint doesn't name protected losses that are no more than the console's" {
  tab = console_after(["The long stare", "Protect Rising plume"])
  answer_to_the_end(tab, "Accept")
  expect text_of(tab, ".reason").contains(", and lost 1 protected picture. ")
  expect hint(tab).starts_with("Now fail a wheel")
}

test "the debrief says when the console did better" {
  tab = console_after(["Earlier"])
  answer_to_the_end(tab, "Accept")
  expect text_of(tab, ".headline") == "The console did better"
  expect text_of(tab, ".reason")
    == "You kept 17 pictures on 162.6 g. Accepting every proposal keeps 18 pictures on 161.2 g."
  tab.click("Fly it again")
  expect text_of(tab, ".time") == "00:00" and tab.count(css(".accepted")) == 0
}

test "the hint gives credit for beating the console on three wheels" {
  set_time_limit(120s)
  tab = console_after(["Fail wheel C", "Plan the rest", "Adopt"])
  expect text_of(tab, ".accepted") == "00:05 | 03:06 | 04:18 | 07:12 | 09:14"
  tab.click("Next decision")
  expect text_of(tab, ".headline") == "You beat the console"
  expect rows(tab, ".comparison", only: ["Plan", "Fuel, g"])[..2]
    == ["You | 187.3", "Always accept | 195.9"]
  expect hint(tab) == "And you did it after losing a wheel."
}

test "whoever accepts ahead and then fails a wheel can lose to accepting every proposal" {
  set_time_limit(120s)
  tab = console_after(["Accept", "Accept", "Accept", "Fail wheel C"])
  answer_to_the_end(tab, "Accept")
  expect rows(tab, ".unloadings", only: ["Event"]) == List.filled(7, "Firing")
  expect text_of(tab, ".headline") == "The console did better"
  expect rows(tab, ".comparison", only: ["Plan", "Fuel, g"])[..2]
    == ["You | 248.4", "Always accept | 195.9"]
  expect hint(tab).starts_with("Try running the wheels closer to their limit")
}
