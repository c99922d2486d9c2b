// What the page does with a late upload that's dated on a day off.
import test_tabs { BrowserTab, css }
import ./office {
  choice, downloaded_results, every_day, import_rows, open_challenge, queued, race, toggle_days_off,
}

with test_tabs

// From March 2 to 10. Ana sends nothing over the weekend, and then this on Monday the 9th.
fn open_monday_upload(monday: Int = 24_000) -> BrowserTab {
  anas = every_day("Ana,Red", "phone", 8000, 6)
    + "Ana,Red,2026-03-09,phone,,,{monday}\nAna,Red,2026-03-10,phone,,,8000\n"
  open_challenge(anas + every_day("Bo,Blue", "watch", 7000, 10), 10)
}

fn decisive_days(tab: BrowserTab) -> List<Text> { tab.texts(css(".stakes-decisive .ticket small")) }

test "a spread keeps its weekend when its own day is called off" {
  tab = open_monday_upload()
  tab.click(choice("Take the repair"))
  toggle_days_off(tab, [9])
  expect race(tab) == ["Red", "64,000", "Blue", "56,000"] and queued(tab).is_empty()
  expect downloaded_results(tab)[1]
    == "Ana,Red,48000,0,16000,64000,8000,8000,8000,8000,8000,8000,8000,off,8000"
  toggle_days_off(tab, [9])
  expect race(tab) == ["Red", "72,000", "Blue", "63,000"]
  expect tab.is_visible("Ana, Sat, Mar 7: 8,000") and tab.is_visible("Ana, Mon, Mar 9: 8,000")
}

test "an upload on a day off is queued, and only its spread makes it score" {
  tab = open_monday_upload()
  toggle_days_off(tab, [9])
  expect tab.texts(css("h1")) == ["Blue lead, for now"]
  expect race(tab) == ["Blue", "56,000", "Red", "48,000"]
  expect decisive_days(tab) == ["Ana · Mon, Mar 9"]
  tab.click(choice("Take the repair"))
  expect race(tab) == ["Red", "64,000", "Blue", "56,000"] and queued(tab).is_empty()
  tab.click("Undo")
  tab.press("a")
  expect race(tab) == ["Blue", "56,000", "Red", "48,000"] and queued(tab).is_empty()
}

test "an ordinary day off isn't queued, even after a silent weekend" {
  tab = open_monday_upload(monday: 8000)
  toggle_days_off(tab, [9])
  expect tab.is_visible("The queue is clear")
}

test "someone whose only record is an upload on a day off is in the race" {
  tab = open_challenge(
    "Ana,Red,2026-03-08,phone,,,56000\n" + every_day("Bo,Blue", "watch", 7000, 8),
    8,
  )
  toggle_days_off(tab, [7, 8])
  expect race(tab) == ["Blue", "35,000", "Red", "0"] and decisive_days(tab) == ["Ana · Sun, Mar 8"]
  tab.click(choice("Accept the claim"))
  expect race(tab) == ["Blue", "35,000", "Red", "0"] and queued(tab).is_empty()
  tab.click("Undo")
  tab.press("r")
  expect race(tab) == ["Red", "40,000", "Blue", "35,000"]
  expect downloaded_results(tab)[1] == "Ana,Red,0,0,40000,40000,8000,8000,8000,8000,8000,off,off"
}

test "the case of an upload on a day off shows the upload, and what each choice would score" {
  tab = open_monday_upload()
  toggle_days_off(tab, [7, 9])
  expect tab.texts(css("#case-title")) == ["A weekend uploaded at once"]
  expect tab.texts(css(".figures dd")) == ["24,000", "0"] and tab.count(css(".timeline")) == 1
  expect tab.has_text(css(".explanation"), "24,000 steps did. Over 3 days that's about 8,000 a day")
  expect tab.texts(css(".caveat"))
    == ["It came in on a day off, so only a spread's shares for the days that count can score."]
  expect tab.texts(css(".nearby .count"))[5..] == ["off", "0→8.0k", "off", "8.0k"]
  expect tab.texts(css(".choice:first-child span")) == ["Count none of it, as the day is off."]
  expect tab.texts(css(".advised span")) == ["Spread it over 3 days. Those that count get 8,000."]
  expect tab.texts(css(".upset")) == ["Then Red lead."]
  tab.click(choice("Take the repair"))
  expect tab.is_visible("You took the repair. Of its 3 days, those that count get 8,000 steps.")
  expect tab.texts(css(".settled .change")) == ["+8,000"]
  tab.click("Reopen")
  expect race(tab) == ["Blue", "49,000", "Red", "48,000"]
    and decisive_days(tab) == ["Ana · Mon, Mar 9"]
}

test "an upload on a day off waits while its walker is asked, and their answer scores nothing" {
  tab = open_monday_upload()
  toggle_days_off(tab, [9])
  tab.click(choice("Ask the walker"))
  tab.click("Just mark as asked")
  expect decisive_days(tab) == ["Ana · Mon, Mar 9"]
  expect tab.is_visible("On a day off it scores nothing. Only the spread does.")
  tab.type("Their count for the day", "7500")
  tab.click("Use it")
  expect race(tab) == ["Blue", "56,000", "Red", "48,000"] and queued(tab).is_empty()
  tab.click("Standings")
  expect tab.name_of(css(".strip .ruled")) == "Ana, Mon, Mar 9: off"
}

test "an upload whose days are all off is set aside, with any verdict" {
  tab = open_monday_upload()
  if each(false, true) { tab.click(choice("Take the repair")) }
  toggle_days_off(tab, [7, 8, 9])
  expect race(tab) == ["Red", "48,000", "Blue", "42,000"] and tab.count(css(".ticket")) == 0
  tab.click("Standings")
  expect tab.count(css(".strip .ruled")) == 0
  tab.click("Ana, Mon, Mar 9: off")
  expect tab.texts(css("#case-title")) == ["A day off"]
  expect tab.count(css(".verdicts, .caveat")) == 0
}

test "an upload on a day off counts its devices' overlap once, and its odd steps go last" {
  tab = open_monday_upload(monday: 24_002)
  import_rows(tab, "Ana,Red,2026-03-09,watch,,,21000")
  toggle_days_off(tab, [9])
  expect tab.texts(css(".figures dd")) == ["45,002", "0"]
  expect tab.texts(css(".caveat"))[0]
    == "Where devices overlap, 21,000 doubled steps are already left out."
  expect tab.texts(css(".advised span")) == ["Spread it over 3 days. Those that count get 16,001."]
  tab.click(choice("Take the repair"))
  expect downloaded_results(tab)[1]
    == "Ana,Red,48000,0,16001,64001,8000,8000,8000,8000,8000,8000,8001,off,8000"
}

test "a spread from a day off lapses when one of its days gets a record, and is offered again" {
  tab = open_monday_upload()
  toggle_days_off(tab, [9])
  tab.click(choice("Take the repair"))
  import_rows(tab, "Ana,Red,2026-03-07,phone,,,5000")
  expect race(tab) == ["Blue", "56,000", "Red", "53,000"]
  expect decisive_days(tab) == ["Ana · Mon, Mar 9"]
  expect tab.texts(css("#case-title")) == ["2 days uploaded at once"]
  expect tab.is_visible("The records have changed since your verdict, so it no longer applies.")
  tab.click(choice("Take the repair"))
  expect tab.is_visible("Sun, Mar 8: 12,000") and race(tab) == ["Red", "65,000", "Blue", "56,000"]
}
