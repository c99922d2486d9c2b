import test_tabs { BrowserTab, css, open_tab }
import ../office {
  averages, draft_ruling, give_ruling, open_challenge, open_day, open_two_device_week, queued,
}
import ../rules/fixtures { two_device_week }

with test_tabs

fn listed(tab: BrowserTab) -> List<Text> { tab.texts(css(".terms strong, .terms small, .fold")) }

test "the list of rulings accounts for each, and a withdrawn one's days go to the next in line" {
  tab = open_two_device_week()
  expect tab.count(css(".rulings")) == 0
  give_ruling(tab, "Everyone", "Go by the watch")
  expect queued(tab).is_empty() and averages(tab) == ["45,000", "37,500"]
  expect listed(tab)
    == ["For everyone: Go by the watch", "On two devices", "10 days, −13,125 steps"]

  // The days are out of sight until they're unfolded.
  expect tab.count(css(".ticket")) == 0
  tab.click("10 days, −13,125 steps")
  expect tab.texts(css(".days .change"))
    == List<Text>.filled(5, "−2,625") + List<Text>.filled(5, "±0")
  tab.click(css(".days small", text: "Ana · Thu, Mar 5"))
  expect tab.is_focused(css("#case-title")) and tab.texts(css(".who small")) == ["Red · Thu, Mar 5"]
  expect tab.has_text(css(".outcome"), "your standing ruling for everyone, “Go by the watch”.")

  give_ruling(tab, "Just Ana", "Accept")
  expect averages(tab) == ["50,625", "45,000"]
  expect tab.texts(css(".terms strong")) == ["For everyone: Go by the watch", "For Ana: Accept"]
  expect tab.texts(css(".fold")) == ["5 days, ±0 steps", "5 days, ±0 steps"]
  tab.click("Withdraw the ruling on two devices for Ana")
  expect averages(tab) == ["45,000", "37,500"]
  tab.click("Withdraw the ruling on two devices for everyone")
  expect queued(tab).size == 10 and averages(tab) == ["50,625", "45,000"]
  tab.click("Undo")
  expect tab.texts(css(".fold")) == ["10 days, −13,125 steps"]
}

test "replacing a ruling is one step, and reopening a day takes it from the ruling" {
  tab = open_two_device_week()
  give_ruling(tab, "Just Ana", "Go by the watch")
  give_ruling(tab, "Just Ana", "Accept")
  expect listed(tab) == ["For Ana: Accept", "On two devices", "5 days, ±0 steps"]
  tab.click("Undo")
  tab.click("Reopen")
  tab.reload()
  expect listed(tab) == ["For Ana: Go by the watch", "On two devices", "4 days, −10,500 steps"]
}

test "two tabs keep each other's rulings, and an open preview follows the other tab" {
  tab = open_two_device_week()
  other = open_tab("/")
  open_day(other, "Ana · Tue, Mar 3")
  expect draft_ruling(other, "Everyone", "Go by the watch")[0]
    == "It would settle 10 days, and take off 13,125 steps."
  give_ruling(tab, "Just Ana", "Accept")
  expect other.texts(css(".forecast li"))[0] == "It would settle 5 days, and change no score."
  other.click("Give the ruling")
  expect tab.texts(css(".terms strong")) == ["For everyone: Go by the watch", "For Ana: Accept"]
  expect listed(other) == listed(tab) and tab.is_disabled("Undo")
}

test "the banner says who would lead without the rulings, if that's someone else" {
  tab = open_two_device_week()
  give_ruling(tab, "Just Ana", "Accept")
  expect tab.count(css(".without")) == 0
  give_ruling(tab, "Just Ana", "Go by the watch")
  expect tab.texts(css("h1")) == ["Blue lead"]
  expect tab.texts(css(".without")) == ["Red would lead without the standing rulings."]
}

test "a ruling can be withdrawn even while no record lies within the dates" {
  tab = open_two_device_week()
  give_ruling(tab, "Everyone", "Accept")
  tab.click("Settings")
  tab.type("Last day", "2026-04-30")
  tab.type("First day", "2026-04-01")
  tab.click("Save")
  expect tab.is_visible("Office has no steps yet")
  expect tab.texts(css(".fold")) == ["0 days, ±0 steps"]
  tab.click("Withdraw the ruling on two devices for everyone")
  expect tab.count(css(".rulings")) == 0
}

test "the rulings and their dialog fit a phone" {
  set_time_limit(120s)
  name = "Maximiliane Wolfeschlegelsteinhausenbergerdorff"
  tab = open_challenge(two_device_week().replace("Ana", name), 6)
  tab.resize(360, 800)
  tab.click("Rule on this habit")
  expect not tab.overflows_horizontally(css("dialog"))
  tab.click("Give the ruling")
  tab.click(css(".fold"))
  expect not tab.overflows_horizontally(css("html"))
}
