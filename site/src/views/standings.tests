import test_tabs { css }
import ../office {
  choice, downloaded_results, every_day, open_case, open_challenge, open_office, open_stormy_week,
  toggle_days_off,
}

with test_tabs

test "the standings account for every step, and lead to each day" {
  tab = open_office()
  tab.click(choice("Take the repair"))
  tab.click("Standings")
  expect tab.texts(css("tbody tr")) == [
    "Bo Red 36,001 – – 36,001",
    "Cy Blue 35,600 −3,000 – 32,600",
    "Ana Red 78,000 – −54,000 24,000",
    "Di Green 15,500 – – 15,500",
  ]

  expect tab.count(css(".strip .doubtful")) == 3
  expect tab.name_of(css(".strip .ruled")) == "Ana, Wed, Mar 4: 6,000"
  tab.click("Cy, Tue, Mar 3: 11,000")
  expect tab.is_visible("An ordinary day")
  expect tab.texts(css(".figures dd")) == ["11,000", "11,000"]
}

test "the results have each day's score, after spreading" {
  tab = open_office()
  open_case(tab, "3 days uploaded at once")
  tab.click(choice("Take the repair"))
  expect downloaded_results(tab)[1..4] == [
    "Ana,Red,78000,0,0,78000,5000,6000,60000,7000,0",
    "Bo,Red,36001,0,0,36001,7000,7000,7000,7001,8000",
    "Cy,Blue,35600,-3000,0,32600,9600,11000,12000,0,0",
  ]
}

test "a day off is shown as off, and keeps its column in the results" {
  tab = open_stormy_week()
  tab.click("Standings")
  expect not tab.is_visible("Day off")
  toggle_days_off(tab, [4])
  expect tab.is_visible("Day off")
  expect tab.texts(css("tbody tr"))
    == ["Bo Blue off 36,000 – – 36,000", "Ana Red off 32,000 – – 32,000"]
  expect tab.name_of(css("tbody tr:last-child .off")) == "Ana, Wed, Mar 4: off"
  expect downloaded_results(tab) == [
    "walker,team,sent in,overlaps,verdicts,score,"
      + "2026-03-02,2026-03-03,2026-03-04,2026-03-05,2026-03-06",
    "Bo,Blue,36000,0,0,36000,9000,9000,off,9000,9000",
    "Ana,Red,32000,0,0,32000,8000,8000,off,8000,8000",
  ]
}

test "many days off fit a phone, in Settings and in the standings" {
  set_time_limit(120s)
  tab = open_challenge(every_day("Ana,Red", "watch", 8000, 31), 31)
  tab.resize(360, 800)
  tab.click("Standings")
  toggle_days_off(tab, [4, 7, 8, 14, 15, 21, 22, 28, 29])
  expect tab.count(css(".strip .off")) == 9 and not tab.overflows_horizontally(css("html"))
  tab.click("Settings")
  expect not tab.overflows_horizontally(css("dialog"))
}
