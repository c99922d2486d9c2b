import test_tabs { css, open_tab }
import ../office {
  averages, choice, day_box, give_ruling, open_office, open_stormy_week, open_two_device_week,
  queued, race, toggle_days_off,
}

with test_tabs

test "records outside the dates are kept, and count again when the dates allow" {
  tab = open_office()
  tab.click("Settings")
  tab.type("Last day", "2026-03-01")
  expect tab.is_disabled("Save") and tab.is_visible("A challenge runs for 1 to 92 days.")
  tab.type("Last day", "2026-03-05")
  tab.click("Save")
  expect averages(tab)[0] == "53,001"
  expect tab.has_text(css(".alert"), "1 record is outside the challenge's dates")
  tab.click("Settings")
  tab.type("Last day", "2026-04-30")
  tab.click("Save")
  expect averages(tab)[0] == "57,001"
}

test "dates that take in no record leave no race, until they're put back" {
  tab = open_office()
  tab.click("Settings")
  tab.type("First day", "2026-04-01")
  tab.type("Last day", "2026-04-30")
  tab.click("Save")
  expect tab.is_visible("Office has no steps yet") and averages(tab).is_empty()
  expect tab.has_text(css(".alert"), "14 records are outside the challenge's dates")
  tab.click("Undo")
  expect averages(tab) == ["57,001", "32,600", "15,500"]
}

test "saving with nothing changed leaves nothing to undo" {
  tab = open_office()
  tab.click("Settings")
  tab.click("Save")
  expect tab.count(css("dialog")) == 0 and tab.is_disabled("Undo")
}

test "starting afresh asks first, and every screen copes with no records" {
  tab = open_office()
  tab.click("Settings")
  tab.type("Name", "Spring")
  tab.click("Start afresh with these dates")
  tab.click("Keep them")
  expect tab.is_disabled("Undo")
  tab.click("Start afresh with these dates")
  tab.click("Discard")
  for screen in ["Standings", "Queue"] {
    tab.click(screen)
    expect tab.is_visible("Spring has no steps yet")
  }

  tab.click("Records")
  expect tab.is_visible("Add a record")
}

test "a damaged save is reported" {
  tab = open_tab("/")
  tab.store(:local, "challenge", "[")
  tab.reload()
  expect tab.is_visible("The challenge that was saved in this browser couldn't be read.")
}

test "calling a day off is one step of Undo, and survives a reload" {
  tab = open_stormy_week()
  toggle_days_off(tab, [4])
  expect race(tab) == ["Blue", "36,000", "Red", "32,000"]
  tab.click("Records")
  expect tab.count(css("tbody tr")) == 10
  tab.click("Undo")
  expect race(tab) == ["Red", "47,000", "Blue", "45,000"] and tab.is_disabled("Undo")
  toggle_days_off(tab, [4])
  tab.reload()
  expect race(tab) == ["Blue", "36,000", "Red", "32,000"]
  tab.click("Settings")
  expect [2, 3, 4, 5, 6].filter(day => tab.is_checked(day_box(day))) == [4]

  // Unticking it and ticking it again is no change.
  tab.click("Cancel")
  toggle_days_off(tab, [4, 4])
  expect tab.is_disabled("Undo")
}

test "unmarking a day brings back its case, or its verdict" {
  tab = open_stormy_week("hand,,,80000")
  expect tab.texts(css(".ticket strong")) == ["One zero too many"] and averages(tab)[0] == "112,000"
  toggle_days_off(tab, [4])
  expect tab.is_visible("The queue is clear") and race(tab)[2..] == ["Red", "32,000"]
  toggle_days_off(tab, [4])
  expect queued(tab) == ["Ana · Wed, Mar 4"]
  tab.click(choice("Take the repair"))
  expect race(tab)[2..] == ["Red", "40,000"]
  toggle_days_off(tab, [4])
  tab.click("Standings")
  expect tab.texts(css("tbody tr:last-child td:nth-last-child(-n+4)"))
    == ["32,000", "–", "–", "32,000"]
  toggle_days_off(tab, [4])
  tab.click("Queue")
  expect race(tab)[2..] == ["Red", "40,000"] and queued(tab).is_empty()
}

test "at least one day must count, and a day off outside new dates is dropped" {
  refusal = "At least one day must count, so they can't all be off."
  tab = open_stormy_week()
  tab.click("Settings")
  for day in 2..=6 { tab.click(day_box(day)) }
  expect tab.is_visible(refusal) and tab.is_disabled("Save")
  tab.click("Cancel")
  expect averages(tab) == ["47,000", "45,000"] and tab.is_disabled("Undo")
  toggle_days_off(tab, [6])
  expect race(tab) == ["Red", "39,000", "Blue", "36,000"]

  // Dates that leave only a day off are refused too.
  tab.click("Settings")
  tab.type("First day", "2026-03-06")
  expect tab.is_visible(refusal) and tab.is_disabled("Save")
  tab.click("Cancel")
  for last in ["2026-03-05", "2026-03-06"] {
    tab.click("Settings")
    tab.type("Last day", last)
    tab.click("Save")
  }

  expect race(tab) == ["Red", "47,000", "Blue", "45,000"]
}

test "a day off is left out of a standing ruling's figures" {
  tab = open_two_device_week()
  give_ruling(tab, "Everyone", "Go by the watch")
  expect tab.texts(css(".fold")) == ["10 days, −13,125 steps"]
  toggle_days_off(tab, [4])
  expect tab.texts(css(".fold")) == ["8 days, −10,500 steps"]
  expect race(tab) == ["Blue", "36,000", "Red", "30,000"]
}

test "a day that's called off in one tab keeps a verdict that the other gives meanwhile" {
  tab = open_stormy_week("hand,,,80000")
  other = open_tab("/")
  tab.click("Settings")
  tab.click(day_box(4))
  other.click(choice("Take the repair"))
  tab.click("Save")
  expect averages(other) == ["36,000", "32,000"] and other.is_disabled("Undo")
  toggle_days_off(other, [4])
  expect averages(tab) == ["45,000", "40,000"]
}
