import test_tabs { css }
import ../office { open_case, open_office }

with test_tabs

test "the timeline shows both records, their shared half hour, and what counts once they're merged" {
  tab = open_office()
  open_case(tab, "One walk recorded twice")

  // An hour is 6.25% of the sixteen from 06:00.
  expect tab.attribute(css(".sent .source-watch"), "style") == "left: 12.5%; width: 6.25%;"
  expect tab.attribute(css(".sent .source-phone"), "style") == "left: 15.63%; width: 6.25%;"
  expect tab.attribute(css(".lane:first-of-type .shared"), "style") == "left: 15.63%; width: 3.13%;"
  expect tab.attribute(css(".once .source-watch"), "aria-label")
    == "Watch, 08:00 to 08:30: 3,000 steps"
  expect tab.attribute(css(".once .source-phone"), "aria-label")
    == "Phone, 08:30 to 09:30: 6,600 steps"
  expect tab.is_visible("30 minutes of overlap")
}

test "a walk inside an all-day record is queued, and the merged row leaves it out" {
  tab = open_office("""
    Di,Green,2026-03-06,watch,00:00,23:59,8000
    Di,Green,2026-03-06,phone,08:00,09:00,6000
    """)
  tab.click(css(".ticket small", text: "Di · Fri, Mar 6"))
  expect tab.texts(css("#case-title")) == ["One walk recorded twice"]
  expect tab.texts(css(".figures dd")) == ["14,000", "8,000"]
  expect tab.texts(css(".explanation")) == [
    "Device records cover the same minutes. Each minute already counts once, as the Merged row "
      + "shows, which leaves out 6,000 doubled steps.",
  ]

  expect tab.attribute(css(".once .block"), "aria-label") == "Watch, 00:00 to 23:59: 8,000 steps"
  expect tab.texts(css(".choice strong")) == ["Accept the claim", "Ask the walker"]
}

test "the merged row leaves out a long record that lost to the walks inside it" {
  tab = open_office("""
    Di,Green,2026-03-06,phone,08:00,12:00,5000
    Di,Green,2026-03-06,watch,08:00,08:30,3000
    Di,Green,2026-03-06,watch,11:00,11:30,3300
    """)
  tab.click(css(".ticket small", text: "Di · Fri, Mar 6"))
  expect tab.texts(css(".figures dd")) == ["11,300", "6,300"]
  expect tab.texts(css(".once .block")) == ["3,000", "3,300"]
  expect tab.count(css(".once .source-phone")) == 0
}

test "the merged row shows what a cut record keeps" {
  tab = open_office("""
    Di,Green,2026-03-06,watch,08:00,09:00,4800
    Di,Green,2026-03-06,phone,08:50,09:20,3600
    """)
  tab.click(css(".ticket small", text: "Di · Fri, Mar 6"))
  expect tab.texts(css(".figures dd")) == ["8,400", "7,200"]
  expect tab.attribute(css(".once .source-watch"), "aria-label")
    == "Watch, 08:00 to 09:00: 4,800 steps"
  expect tab.attribute(css(".once .source-phone"), "aria-label")
    == "Phone, 09:00 to 09:20: 2,400 steps"
}

test "the clock widens for a walk at night" {
  tab = open_office("Ana,Red,2026-03-04,phone,23:00,24:00,900")
  expect tab.texts(css(".hours span")).last() == "24:00"
  expect tab.texts(css(".all-day")) == ["60,000 with no times"]
  expect tab.count(css(".once")) == 0
}

test "the times and counts can be read from the keyboard" {
  tab = open_office()
  open_case(tab, "One walk recorded twice")
  tab.press_in("Times and counts", "enter")
  expect tab.texts(css(".timeline dl > *")) == [
    "Sent in",
    "Watch, 08:00 to 09:00: 6,000 steps",
    "Phone, 08:30 to 09:30: 6,600 steps",
    "Merged",
    "Watch, 08:00 to 08:30: 3,000 steps",
    "Phone, 08:30 to 09:30: 6,600 steps",
  ]
}
