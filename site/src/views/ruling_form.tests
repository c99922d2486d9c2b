import test_tabs { BrowserTab, css }
import ../office {
  averages, choice, downloaded_results, draft_ruling, every_day, give_ruling, import_rows,
  open_case, open_challenge, open_day, open_office, open_two_device_week, queued,
}

with test_tabs

fn open_from_standings(tab: BrowserTab, label: Str) {
  tab.click("Standings")
  tab.click(label)
}

test "a ruling says what it would do, and then does it in one step" {
  tab = open_two_device_week()
  expect averages(tab) == ["50,625", "45,000"] and queued(tab).size == 10
  expect draft_ruling(tab, "Just Ana", "Go by the watch")
    == ["It would settle 5 days, and take off 13,125 steps.", "Blue would lead."]

  // A key gives no verdict on the case behind the dialog.
  tab.press_in("Accept", "a")
  tab.click("Cancel")
  expect tab.is_disabled("Undo") and queued(tab).size == 10

  give_ruling(tab, "Just Ana", "Go by the watch")
  expect averages(tab) == ["45,000", "37,500"]
  expect queued(tab).size == 5 and queued(tab).all(day => day.starts_with("Bo"))
  expect tab.count(css(".settled")) == 0
  expect tab.is_visible(
    "Settled by your standing ruling for Ana, “Go by the watch”. The day counts 7,500 steps."
  )
  tab.click("Undo")
  expect averages(tab) == ["50,625", "45,000"] and queued(tab).size == 10
}

test "what a ruling takes off lasts through a reload, and shows under Verdicts" {
  tab = open_two_device_week()
  give_ruling(tab, "Just Ana", "Go by the watch")
  tab.reload()
  tab.click("Standings")
  expect tab.texts(css("tbody tr"))
    == ["Bo Blue 85,000 −40,000 – 45,000", "Ana Red 75,000 −24,375 −13,125 37,500"]
  expect tab.count(css(".strip .ruled")) == 5
  expect downloaded_results(tab)[2] == "Ana,Red,75000,-24375,-13125,37500,7500,7500,7500,7500,7500"
}

test "a standing ruling's preview allows for the rulings that already stand" {
  tab = open_two_device_week()
  give_ruling(tab, "Just Ana", "Go by the watch")
  expect draft_ruling(tab, "Just Ana", "Accept") == [
    "It would settle 5 days, and give back 13,125 steps.",
    "Red would lead.",
    "It replaces your earlier “Go by the watch”.",
    "A standing ruling already settles 5 of those days.",
  ]

  tab.click("Go by the watch")
  expect tab.is_visible("You've already given this ruling.") and tab.is_disabled("Give the ruling")
  tab.click("Everyone")
  expect tab.texts(css(".forecast li")) == [
    "It would settle 5 days, and change no score.",
    "Blue would lead, as now.",
    "What you ruled for Ana still comes first.",
    "The day that you have open would stay as it is.",
  ]

  tab.click("Give the ruling")
  open_from_standings(tab, "Bo, Mon, Mar 2: 9,000")
  expect tab.is_visible(
    "Settled by your standing ruling for everyone, “Go by the watch”. There's nothing to repair. "
      + "The day counts 9,000 steps."
  )
}

test "a ruling passes over the days that she has accepted or asked about" {
  tab = open_two_device_week()
  for day in ["Ana · Mon, Mar 2", "Ana · Wed, Mar 4"] {
    open_day(tab, day)
    tab.click(choice("Accept the claim"))
  }

  open_day(tab, "Ana · Tue, Mar 3")
  tab.click(choice("Ask the walker"))
  tab.click("Just mark as asked")
  import_rows(tab, "Ana,Red,2026-03-04,phone,18:00,18:20,2000")
  open_day(tab, "Ana · Mon, Mar 2")
  expect draft_ruling(tab, "Just Ana", "Go by the watch")[0]
    == "It would settle 2 days, and take off 5,250 steps."
  tab.click("Give the ruling")
  expect averages(tab) == ["47,375", "45,000"]
  expect queued(tab)[..3] == ["Ana · Tue, Mar 3", "Ana · Wed, Mar 4", "Bo · Fri, Mar 6"]
}

test "a reopened day stays queued until the ruling is given again" {
  tab = open_two_device_week()
  give_ruling(tab, "Just Ana", "Go by the watch")
  open_from_standings(tab, "Ana, Wed, Mar 4: 7,500")
  tab.click("Reopen")
  expect tab.texts(css(".figures dd")) == ["15,000", "10,125"]
  tab.reload()
  expect averages(tab) == ["45,000", "40,125"] and queued(tab).has("Ana · Wed, Mar 4")
  open_day(tab, "Ana · Wed, Mar 4")
  tab.click(choice("Accept the claim"))
  expect queued(tab).size == 5
  tab.click("Reopen")
  expect queued(tab).has("Ana · Wed, Mar 4")
  expect draft_ruling(tab, "Just Ana", "Go by the watch")[0]
    == "It would settle 5 days, and take off 2,625 steps."
  tab.click("Give the ruling")
  expect tab.texts(css(".figures dd")) == ["15,000", "7,500"] and queued(tab).size == 5
}

test "a typed copy can be ruled on from a high day, which stays queued" {
  tab = open_challenge(
    every_day("Di,Red", "watch", 8000, 7) + """
      Di,Red,2026-03-06,hand,,,7900
      Di,Red,2026-03-07,hand,,,7900
      Di,Red,2026-03-08,watch,,,11000
      Di,Red,2026-03-08,hand,,,11000
      """,
    8,
  )
  open_day(tab, "Di · Sun, Mar 8")
  expect draft_ruling(tab, "Just Di", "Count it once") == [
    "It would settle 2 days, and take off 15,800 steps.",
    "Red would lead, as now.",
    "The day that you have open would stay as it is.",
  ]

  tab.click("Give the ruling")
  expect averages(tab) == ["70,000"] and queued(tab) == ["Di · Sun, Mar 8"]
}

test "only a habit can be ruled on" {
  tab = open_office()
  for title in ["One zero too many", "3 days uploaded at once", "One walk recorded twice"] {
    open_case(tab, title)
    expect tab.is_visible("Rule on this habit") == (title == "One walk recorded twice")
  }
}
