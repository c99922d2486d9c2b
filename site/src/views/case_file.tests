import test_tabs { css }
import ../office {
  averages, choice, every_day, import_rows, open_case, open_challenge, open_office, queued, race,
  toggle_days_off,
}

with test_tabs

test "a spread over a day that's called off is queued again, says why, and returns with the day" {
  tab = open_office()
  open_case(tab, "3 days uploaded at once")
  tab.click(choice("Take the repair"))
  toggle_days_off(tab, [4])
  expect tab.texts(css("article .alert"))
    == ["A day that you spread this over is now off, so your verdict no longer applies."]
  expect queued(tab).has("Bo · Thu, Mar 5")
  expect tab.texts(css(".nearby .count")) == ["7.0k", "0", "off", "21k", "8.0k"]
  expect tab.texts(css(".caveat"))
    == ["It may hold steps from a day off, which a spread can't reach or take out."]
  expect tab.texts(css(".choice strong")) == ["Accept the claim", "Ask the walker"]
  expect tab.texts(css(".advised strong")) == ["Ask the walker"]

  // Bo keeps all 36,001, and Ana has 18,000 without her 60,000.
  expect averages(tab)[0] == "27,001"
  toggle_days_off(tab, [4])
  expect tab.count(css("article .alert, .caveat")) == 0 and not queued(tab).has("Bo · Thu, Mar 5")
  expect tab.texts(css(".nearby .count")) == ["7.0k", "7.0k", "7.0k", "7.0k", "8.0k"]
}

test "an upload that has no repair still says why it could change the winner" {
  uploader = "Ana,Red,2026-03-02,phone,,,8000\nAna,Red,2026-03-05,phone,,,24000\n"
  tab = open_challenge(uploader + every_day("Bo,Blue", "watch", 9000, 5), 5)
  toggle_days_off(tab, [3, 4])
  expect tab.texts(css(".upset"))
    == ["The lead rests on how big this day was. At an ordinary 8,000, Blue would lead."]
}

test "a day that's corrected after its repair is queued as changed, with nothing to repair" {
  anas = every_day("Ana,Red", "hand", 8000, 5) + "Ana,Red,2026-03-06,hand,,,88412\n"
  tab = open_challenge(anas + every_day("Bo,Blue", "watch", 9000, 6), 6)
  expect tab.texts(css("#case-title")) == ["A key pressed twice"]
  expect tab.texts(css(".advised span")) == ["Count 8,412."]
  tab.click(choice("Take the repair"))
  tab.click("Records")
  tab.click("Remove Ana's 88,412 steps on 2026-03-06")
  import_rows(tab, "Ana,Red,2026-03-06,hand,,,8412")
  tab.click("Queue")
  expect tab.texts(css(".stakes-harmless .ticket strong")) == ["Changed since your verdict"]
  expect tab.texts(css(".choice strong")) == ["Accept the claim", "Ask the walker"]
  expect race(tab) == ["Blue", "45,000", "Red", "40,412"]
}
