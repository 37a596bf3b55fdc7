// The sheet of pictures.
import test_tabs { css }
import ./steps { answer_to_the_end, console_after, open_console, text_of }

with test_tabs

test "a frame is blank until its observation ends" {
  tab = open_console()
  expect tab.count(css(".photo")) == 0 and tab.count(css("li .blank")) == 18
  tab.click("Next decision")
  expect tab.texts(css("li .fate"))[..4] == ["Kept", "Kept", "Kept", "Due at 02:28"]
  expect tab.count(css("li .photo")) == 3 and text_of(tab, ".latest b") == "Pleiades"
}

test "each picture says how it was lost, and the totals agree with the sheet" {
  tab = console_after(["Earlier", "Accept"])
  while tab.is_visible("Skip") { tab.click("Skip") }
  while text_of(tab, ".doing") != "Safe mode" { tab.click("Next decision") }
  answer_to_the_end(tab, "Accept")

  expect text_of(tab, "li .lost b") == "Pleiades | Hadley Rille"
  expect text_of(tab, "li .lost .fate") == "Lost to a firing | Lost to safe mode"
  expect tab.count(css("li .fate.kept")) == 16
  expect tab.texts(css(".totals dd"))[1..] == ["16", "2", "0"]
}

test "a loss is marked as protected by how the picture was handed over, and not by how it was left" {
  tab = console_after(["Protect Clavius", "Protect Cabeus"])
  answer_to_the_end(tab, "Skip")
  expect tab.texts(css("li .lost figcaption")) == [
    "Clavius Lost to safe mode",
    "Daedalus Lost to safe mode",
    "Cabeus Protected, lost to safe mode",
    "Jackson Protected, lost to safe mode",
  ]
}

test "a protected picture's fate fits its frame, on a phone too" {
  set_time_limit(120s)
  tab = open_console()
  tab.resize(each(1280, 360), 800)
  answer_to_the_end(tab, "Skip")
  expect text_of(tab, ".latest .fate") == "Protected, lost to safe mode"
  expect not tab.overflows_horizontally(css("figure"))
}
