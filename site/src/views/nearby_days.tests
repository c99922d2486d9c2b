import test_tabs { css }
import ../office { open_case, open_office, toggle_days_off }

with test_tabs

test "the days around a late upload preview its spread, and each opens its own day" {
  tab = open_office()
  open_case(tab, "3 days uploaded at once")
  expect tab.texts(css(".nearby .count")) == ["7.0k", "0→7.0k", "0→7.0k", "21k→7.0k", "8.0k"]
  expect tab.is_visible("Usual day, 7,000")
  expect tab.attribute(css(".usual"), "style") == "bottom: 33.33%;"
  expect tab.count(css(".outline")) == 3
  expect tab.attribute(css(".day:nth-child(2) .outline"), "style") == "height: 33.33%;"
  expect tab.attribute(css(".day:nth-child(5) .bar"), "style") == "height: 38.09%;"
  expect tab.is_visible("Thu, Mar 5: 21,001, or 7,001 with the repair")
  tab.click("Tue, Mar 3: 0, or 7,000 with the repair")
  expect tab.is_visible("Nothing was sent in for this day.")
}

test "a spread's preview stops at a day off, which opens as one" {
  tab = open_office()
  toggle_days_off(tab, [2, 3])
  open_case(tab, "3 days uploaded at once")
  expect tab.texts(css(".nearby .count")) == ["off", "off", "0→11k", "21k→11k", "8.0k"]
  expect tab.is_visible("Spread all 21,001 over 2 days.")
  tab.click("Tue, Mar 3: off")
  expect tab.is_visible("Nobody scores on this day, and nothing was sent in for it.")
  tab.click("Mon, Mar 2: off")
  expect tab.texts(css("#case-title")) == ["A day off"] and tab.count(css(".verdicts")) == 0
  expect tab.has_text(css(".explanation"), "Its 1 record is kept under Records")
  expect tab.texts(css(".figures dd")) == ["0", "0"]

  // No key gives it a verdict.
  saved = tab.stored(:local, "challenge")
  tab.press("a")
  expect tab.stored(:local, "challenge") == saved
}
