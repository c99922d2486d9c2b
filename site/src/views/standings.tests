import csv
import test_tabs { css }
import ../office { choice, open_case, open_office }

with test_tabs

test "the standings account for every step, and lead to each day" {
  tab = open_office()
  tab.click(choice("Take the repair"))
  tab.click("Standings")
  expect tab.texts(css("tbody tr")) == [
    "Bo Red 36,001 – – 36,001",
    "Cy Blue 35,600 −3,000 – 32,600",
    "Ana Red 78,000 – −54,000 24,000",
    "Di Green 15,500 – – 15,500",
  ]

  expect tab.count(css(".strip .doubtful")) == 3
  expect tab.name_of(css(".strip .ruled")) == "Ana, Wed, Mar 4: 6,000"
  tab.click("Cy, Tue, Mar 3: 11,000")
  expect tab.is_visible("An ordinary day")
  expect tab.texts(css(".figures dd")) == ["11,000", "11,000"]
}

test "the results have each day's score, after spreading" {
  tab = open_office()
  open_case(tab, "3 days uploaded at once")
  tab.click(choice("Take the repair"))
  tab.click("Standings")
  tab.click("Download results")
  rows = csv.rows(tab.downloads()[0].body.utf8_lossy(), ',')
  expect rows[1..4].map(cells => cells.join(",")) == [
    "Ana,Red,78000,0,0,78000,5000,6000,60000,7000,0",
    "Bo,Red,36001,0,0,36001,7000,7000,7000,7001,8000",
    "Cy,Blue,35600,-3000,0,32600,9600,11000,12000,0,0",
  ]
}
