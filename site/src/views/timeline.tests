import test_tabs { css }
import ../office { open_case, open_office }

with test_tabs

test "the timeline shows both records, their shared half hour, and what's credited" {
  tab = open_office()
  open_case(tab, "One walk recorded twice")

  // An hour is 6.25% of the sixteen from 06:00.
  expect tab.attribute(css(".sent .source-watch"), "style") == "left: 12.5%; width: 6.25%;"
  expect tab.attribute(css(".sent .source-phone"), "style") == "left: 15.63%; width: 6.25%;"
  expect tab.attribute(css(".lane:first-of-type .shared"), "style") == "left: 15.63%; width: 3.13%;"
  expect tab.attribute(css(".once .source-watch"), "aria-label")
    == "Watch, 08:00 to 08:30: 3,000 steps"
  expect tab.attribute(css(".once .source-phone"), "aria-label")
    == "Phone, 08:30 to 09:30: 6,600 steps"
  expect tab.is_visible("30 minutes of overlap")
}

test "the clock widens for a walk at night" {
  tab = open_office("Ana,Red,2026-03-04,phone,23:00,24:00,900")
  expect tab.texts(css(".hours span")).last() == "24:00"
  expect tab.texts(css(".all-day")) == ["60,000 with no times"]
  expect tab.count(css(".once")) == 0
}
