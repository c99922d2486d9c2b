import test_tabs { css }
import ./office { averages, choice, open_office }

with test_tabs

test "the keys rule on the open case, once, and move through the queue" {
  tab = open_office()
  tab.press("r")
  tab.press("a")
  expect averages(tab) == ["32,600", "30,001", "15,500"]
  tab.press("j")
  expect tab.texts(css(".who strong")) == ["Di"]
  tab.press("k")
  expect tab.texts(css(".who strong")) == ["Bo"]
  tab.press("ctrl+z")
  expect averages(tab)[0] == "57,001"
}

test "a key gives no verdict on a case that's out of sight" {
  tab = open_office()
  tab.click("Standings")
  tab.press("r")
  tab.click("Queue")
  tab.click(choice("Ask the walker"))
  tab.press_in("Cancel", "r")
  tab.click("Cancel")
  expect tab.is_disabled("Undo")
}

test "the focus follows to the next case" {
  tab = open_office()
  tab.press("a")
  tab.click("Next case")
  expect tab.is_focused(css("#case-title"))
}
