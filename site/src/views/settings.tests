import test_tabs { css, open_tab }
import ../office { averages, open_office }

with test_tabs

test "records outside the dates are kept, and count again when the dates allow" {
  tab = open_office()
  tab.click("Settings")
  tab.type("Last day", "2026-03-01")
  expect tab.is_disabled("Save") and tab.is_visible("A challenge runs for 1 to 92 days.")
  tab.type("Last day", "2026-03-05")
  tab.click("Save")
  expect averages(tab)[0] == "53,001"
  expect tab.has_text(css(".alert"), "1 record is outside the challenge's dates")
  tab.click("Settings")
  tab.type("Last day", "2026-04-30")
  tab.click("Save")
  expect averages(tab)[0] == "57,001"
}

test "dates that take in no record leave no race, until they're put back" {
  tab = open_office()
  tab.click("Settings")
  tab.type("First day", "2026-04-01")
  tab.type("Last day", "2026-04-30")
  tab.click("Save")
  expect tab.is_visible("Office has no steps yet") and averages(tab).is_empty()
  expect tab.has_text(css(".alert"), "14 records are outside the challenge's dates")
  tab.click("Undo")
  expect averages(tab) == ["57,001", "32,600", "15,500"]
}

test "saving with nothing changed leaves nothing to undo" {
  tab = open_office()
  tab.click("Settings")
  tab.click("Save")
  expect tab.count(css("dialog")) == 0 and tab.is_disabled("Undo")
}

test "starting afresh asks first, and every screen copes with no records" {
  tab = open_office()
  tab.click("Settings")
  tab.type("Name", "Spring")
  tab.click("Start afresh with these dates")
  tab.click("Keep them")
  expect tab.is_disabled("Undo")
  tab.click("Start afresh with these dates")
  tab.click("Discard")
  for screen in ["Standings", "Queue"] {
    tab.click(screen)
    expect tab.is_visible("Spring has no steps yet")
  }

  tab.click("Records")
  expect tab.is_visible("Add a record")
}

test "a damaged save is reported" {
  tab = open_tab("/")
  tab.store(:local, "challenge", "[")
  tab.reload()
  expect tab.is_visible("The challenge that was saved in this browser couldn't be read.")
}
