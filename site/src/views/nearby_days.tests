import test_tabs { css }
import ../office { open_case, open_office }

with test_tabs

test "the days around a late upload preview its spread, and each opens its own day" {
  tab = open_office()
  open_case(tab, "3 days uploaded at once")
  expect tab.texts(css(".nearby .count")) == ["7.0k", "0→7.0k", "0→7.0k", "21k→7.0k", "8.0k"]
  expect tab.is_visible("Usual day, 7,000")
  expect tab.attribute(css(".usual"), "style") == "bottom: 33.33%;"
  expect tab.count(css(".outline")) == 3
  expect tab.attribute(css(".day:nth-child(2) .outline"), "style") == "height: 33.33%;"
  expect tab.attribute(css(".day:nth-child(5) .bar"), "style") == "height: 38.09%;"
  expect tab.is_visible("Thu, Mar 5: 21,001, or 7,001 with the repair")
  tab.click("Tue, Mar 3: 0, or 7,000 with the repair")
  expect tab.is_visible("Nothing was sent in for this day.")
}
