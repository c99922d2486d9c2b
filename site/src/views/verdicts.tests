import test_tabs { BrowserTab, css, open_tab }
import ../office {
  averages, choice, every_day, import_rows, open_case, open_challenge, open_office, queued, race,
}

with test_tabs

test "a repair does what its button says, lasts through a reload, and can be reopened" {
  tab = open_office()
  expect tab.texts(css(".advised span")) == ["Count 6,000."]
  expect tab.texts(css(".choice:first-child span")) == ["Count 60,000."]
  expect tab.texts(css(".upset")) == ["Then Blue lead."]
  tab.click(choice("Take the repair"))
  expect tab.is_visible("You took the repair. The day counts 6,000 steps.")
  tab.reload()
  expect tab.texts(css("h1")) == ["Blue lead"]
  expect averages(tab) == ["32,600", "30,001", "15,500"]
  expect tab.texts(css(".settled .change")) == ["−54,000"]
  open_case(tab, "One zero too many")
  expect tab.texts(css(".figures dd")) == ["60,000", "6,000"]
  tab.click("Reopen")
  expect tab.is_visible("You reopened this day, so it waits for you.")
  expect averages(tab) == ["57,001", "32,600", "15,500"]
}

test "accepting every claim clears the queue and changes no score" {
  tab = open_office()
  for next in ["Next case", "Next case", "Next case", "Finish"] {
    tab.click(choice("Accept the claim"))
    tab.click(next)
  }

  expect tab.is_visible("The queue is clear") and tab.is_visible("No day is in doubt.")
  expect tab.count(css(".proviso", text: "accepted")) == 4
  expect averages(tab) == ["57,001", "32,600", "15,500"]
}

test "a spread moves steps between days, and keeps the total" {
  tab = open_office()
  open_case(tab, "3 days uploaded at once")
  tab.click(choice("Take the repair"))
  expect averages(tab) == ["57,001", "32,600", "15,500"]
  expect tab.texts(css(".figures dd")) == ["21,001", "7,001"]
  tab.click("Wed, Mar 4: 7,000")
  expect tab.is_visible("This day has its share of a late upload that you spread.")
}

test "a double click gives one verdict, and Undo goes back to its case" {
  tab = open_office()
  tab.double_click(choice("Take the repair"))
  tab.double_click("Next case")
  expect tab.count(css(".settled .ticket")) == 1
  tab.click("Undo")
  expect tab.texts(css(".figures dd")) == ["60,000", "60,000"]
  expect tab.is_disabled("Undo")
}

test "two tabs keep each other's verdicts" {
  tab = open_office()
  other = open_tab("/")
  open_case(other, "A digit went missing")
  tab.click(choice("Take the repair"))
  other.click(choice("Take the repair"))
  expect averages(tab) == ["32,600", "30,001", "21,800"]
  expect averages(other) == averages(tab)
  expect tab.is_disabled("Undo")
}

// Ana's watch has 8,000 a day until March 5, and she has these on the 6th. Each is a row from its
// source on.
fn open_sixth(anas: [Str], bo_a_day: Int = 9000) -> BrowserTab {
  open_challenge(
    every_day("Ana,Red", "watch", 8000, 5)
      + anas.map(row => "Ana,Red,2026-03-06,{row}\n").join("")
      + every_day("Bo,Blue", "watch", bo_a_day, 6),
    6,
  )
}

test "a slip that hides a copy is mended along with it" {
  tab = open_sixth(["watch,,,8000", "hand,,,80000"])
  expect tab.texts(css(".figures dd")) == ["88,000", "88,000"]
  expect tab.texts(css(".advised span")) == ["Count 8,000."]
  expect tab.texts(css(".explanation")) == [
    "80,000 was typed by hand. With one zero fewer it's 8,000, next to their usual 8,000. With "
      + "that mended, a typed entry closely matches what a device measured over the same time. If "
      + "it's the same walking, 8,000 steps are still in here twice.",
  ]

  tab.click(choice("Take the repair"))
  expect race(tab) == ["Blue", "45,000", "Red", "40,000"]
}

test "a slip beside other walking is mended alone" {
  tab = open_sixth(["watch,,,2000", "hand,,,80000"])
  expect tab.texts(css(".advised span")) == ["Count 10,000."]
  expect tab.texts(css(".explanation"))
    == ["80,000 was typed by hand. With one zero fewer it's 8,000, next to their usual 8,000."]
}

test "a repeated entry that hides a copy is mended along with it" {
  tab = open_sixth(["watch,,,8000", "hand,,,7800", "hand,,,7800"])
  expect tab.texts(css(".figures dd")) == ["23,600", "23,600"]
  expect tab.texts(css(".advised span")) == ["Count it once, for 8,000."]
  expect tab.has_text(css(".explanation"), "That adds 7,800 steps. With that mended, a typed entry")
  expect tab.has_text(css(".explanation"), "7,800 steps are still in here twice")
}

fn decisive_titles(tab: BrowserTab) -> List<Text> {
  tab.texts(css(".stakes-decisive .ticket strong"))
}

test "a typed copy of a watch's total is queued, if its times run for over twelve hours" {
  times = each("00:00,23:59", "00:00,00:00", "07:00,21:00")
  tab = open_sixth(["watch,,,8000", "hand,{times},8000"])
  expect decisive_titles(tab) == ["Typed in, but already counted"]
  tab.click(choice("Take the repair"))
  expect race(tab) == ["Blue", "45,000", "Red", "40,000"]
}

test "a typed entry of just twelve hours isn't taken for a copy of a watch's total" {
  tab = open_sixth(["watch,,,8000", "hand,07:00,19:00,8000"])
  expect queued(tab).is_empty() and race(tab) == ["Red", "48,000", "Blue", "45,000"]
}

const burst_day: [Str; 2] = ["watch,08:00,08:40,4000", "phone,17:00,17:10,9000"]

fn repair_offered(tab: BrowserTab) -> List<Text> { tab.texts(css(".choice:nth-child(2) span")) }

test "a typed copy doesn't hide a burst, and one repair mends both" {
  tab = open_sixth(burst_day[..] + ["hand,08:00,08:40,4000"], bo_a_day: 8000)
  expect decisive_titles(tab) == ["Faster than feet can go"]
  expect tab.has_text(css(".explanation"), "900 steps a minute")
  expect tab.has_text(css(".explanation"), "4,000 steps are still in here twice")
  expect tab.texts(css(".advised strong")) == ["Ask the walker"]
  expect repair_offered(tab) == ["Leave out the burst and mend the typing, for 4,000."]
  tab.click(choice("Take the repair"))
  expect race(tab) == ["Blue", "40,000", "Red", "36,000"]
}

test "an entry that was sent twice doesn't hide a burst, and one repair mends both" {
  tab = open_sixth(burst_day[..] + ["hand,,,500", "hand,,,500"], bo_a_day: 8000)
  expect tab.has_text(css(".explanation"), "900 steps a minute")
  expect tab.has_text(css(".explanation"), "typed in more than once")
  expect repair_offered(tab) == ["Leave out the burst and mend the typing, for 4,500."]
}

test "a burst doesn't hide a typed copy of the total that it outweighs" {
  tab = open_sixth(["watch,,,8000", "hand,,,8000", "phone,17:00,17:10,20000"])
  expect repair_offered(tab) == ["Leave out the burst and mend the typing, for 8,000."]
  tab.click(choice("Take the repair"))
  expect race(tab) == ["Blue", "45,000", "Red", "40,000"]
}

test "a typed slip at an impossible pace is still just a slip" {
  tab = open_sixth(["hand,08:00,09:00,80000"])
  expect decisive_titles(tab) == ["One zero too many"] and repair_offered(tab) == ["Count 8,000."]
}

test "every burst and every typing mistake is named" {
  slip = "hand,,,80000"
  tab = open_sixth(
    burst_day[..] + ["watch,20:00,20:10,3000", "hand,12:00,12:01,2000", slip, slip],
    bo_a_day: 8000,
  )
  expect tab.texts(css(".explanation")) == [
    "One record runs at 900 steps a minute, where a fast runner manages about 200. A bumpy ride can "
      + "do that, and so can a wrong end time. 2 more records are too fast as well, at 300 and 2,000 "
      + "a minute. The very same count was typed in more than once, as happens when a form seems not "
      + "to have gone through. That adds 80,000 steps. 80,000 was typed by hand. With one zero fewer "
      + "it's 8,000, next to their usual 8,000.",
  ]

  expect repair_offered(tab) == ["Leave out the burst and mend the typing, for 12,000."]
}

test "a typed entry at an impossible pace is named, and its repair leaves it out" {
  tab = open_sixth(["watch,,,8000", "hand,08:00,08:10,6000"])
  expect tab.texts(css("#case-title")) == ["Faster than feet can go"]
  expect tab.has_text(css(".explanation"), "600 steps a minute")
  expect tab.texts(css(".advised strong")) == ["Ask the walker"]
  expect repair_offered(tab) == ["Leave out the burst, for 8,000."]
  expect race(tab) == ["Red", "46,000", "Blue", "45,000"]
  tab.click(choice("Take the repair"))
  expect race(tab) == ["Blue", "45,000", "Red", "40,000"]
}

const phone_burst = "Ana,Red,2026-03-06,phone,17:00,17:10,4000"

test "a copy's repair keeps a typed entry that's too fast, unless a device has a burst too" {
  tab = open_sixth(["watch,,,8000", "hand,08:00,08:10,3000", "hand,,,8000"])
  expect tab.texts(css("#case-title")) == ["Typed in, but already counted"]
  expect repair_offered(tab) == ["Count it once, for 11,000."]

  import_rows(tab, phone_burst)
  expect tab.texts(css("#case-title")) == ["Faster than feet can go"]
  for said in ["400 steps a minute", "at 300 a minute", "8,000 steps are still in here twice"] {
    expect tab.has_text(css(".explanation"), said)
  }

  expect repair_offered(tab) == ["Leave out the burst and mend the typing, for 8,000."]
}

test "only the largest of two slips is mended, unless a device has a burst too" {
  tab = open_sixth(["watch,,,8000", "hand,,,88412", "hand,,,70000"])
  expect tab.texts(css("#case-title")) == ["A key pressed twice"]
  expect repair_offered(tab) == ["Count 78,412."]
  expect tab.texts(css(".caveat"))
    == ["Even with the repair it's a very big day, so it's worth asking."]
  expect tab.texts(css(".advised strong")) == ["Ask the walker"]

  import_rows(tab, phone_burst)
  expect tab.texts(css("#case-title")) == ["Faster than feet can go"]
  for said in ["88,412 was typed by hand", "70,000 was typed by hand"] {
    expect tab.has_text(css(".explanation"), said)
  }

  expect repair_offered(tab) == ["Leave out the burst and mend the typing, for 8,412."]
}
