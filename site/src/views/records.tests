import test_tabs { BrowserTab, css }
import ../office { averages, choice, open_office, toggle_days_off }

with test_tabs

fn fill_in(tab: BrowserTab, walker: Str, date: Str, steps: Str) {
  tab.type(css("dialog [aria-label=Walker]"), walker)
  tab.type(css("dialog [type=date]"), date)
  tab.type(css("dialog [inputmode=numeric]"), steps)
  tab.click("Add it")
}

test "the right record is removed from a sorted table, and Undo brings it back" {
  tab = open_office()
  tab.click("Records")
  expect tab.count(css("tbody tr")) == 14
  expect tab.texts(css("tbody tr"))[0] == "Bo Mar 6, 2026 Phone All day 8,000"
  tab.click("Remove Cy's 6,600 steps on 2026-03-02")
  expect averages(tab)[1] == "29,000"
  tab.click("Undo")
  expect averages(tab)[1] == "32,600"
}

test "a new record on a settled day makes its verdict lapse" {
  tab = open_office()
  tab.click(choice("Take the repair"))
  tab.click("Records")
  tab.click("Add a record")
  fill_in(tab, "ana", "2026-03-04", "500")
  tab.click("Queue")
  expect tab.is_visible("The records have changed since your verdict, so it no longer applies.")
  expect tab.texts(css(".advised span")) == ["Count 6,500."]
}

test "the form for a record says what's wrong with it, and adds nothing" {
  tab = open_office()
  tab.click("Records")
  tab.click("Add a record")
  fill_in(tab, " ", "2026-03-06", "500")
  expect tab.is_visible("The walker's name is missing.")
  fill_in(tab, "Ana", "2026-04-06", "500")
  expect tab.is_visible("The challenge runs from Mar 2, 2026 to Mar 6, 2026.")
  fill_in(tab, "Ana", "2026-03-02", "5000")
  expect tab.is_visible("That record is already here.")
  tab.click("Cancel")
  expect tab.count(css("dialog")) == 0 and tab.is_disabled("Undo")
}

test "a double click removes one record, and not the next walk too" {
  tab = open_office("Di,Green,2026-03-06,hand,,,7000\nDi,Green,2026-03-06,hand,,,7100")
  tab.click("Records")
  tab.double_click("Remove Di's 7,000 steps on 2026-03-06")
  expect averages(tab)[2] == "22,600"
}

test "a second press of Remove takes no other record, on any row, even beside its own copy" {
  set_time_limit(120s)
  by_keyboard = each(false, true)
  tab = open_office("Di,Green,2026-03-06,hand,,,7000\n".repeat(3))
  tab.click("Records")
  rows = tab.texts(css("tbody tr"))
  for at in 0..rows.size {
    button = css("tbody tr:nth-child({at + 1}) button")
    if by_keyboard {
      tab.press_in(button, "enter")
      tab.press("enter")
    } else {
      tab.double_click(button)
    }

    expect tab.texts(css("tbody tr")) == rows[..at] + rows[at + 1..]
    tab.click("Undo")
  }
}

test "a record can be added on a day off, and she's told that it isn't counted" {
  tab = open_office()
  toggle_days_off(tab, [6])
  tab.click("Records")
  tab.click("Add a record")
  fill_in(tab, "Cy", "2026-03-06", "500")
  expect tab.has_text(css(".toast"), "Saved. Steps on a day off aren't counted.")
  expect tab.count(css("tbody tr")) == 15 and averages(tab)[1] == "32,600"
}

test "a record that names another team moves its walker, and she's told so" {
  tab = open_office()
  tab.click("Records")
  tab.click("Add a record")
  tab.type(css("dialog [aria-label^=Team]"), "Blue")
  fill_in(tab, "Ana", "2026-03-06", "500")
  expect tab.has_text(css(".toast"), "Saved. Ana moves from Red to Blue.")
}
