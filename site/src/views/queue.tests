import test_tabs { css }
import ../office { open_case, open_office }

with test_tabs

test "the case that could change the winner is first, and is open" {
  tab = open_office()
  expect tab.texts(css(".stakes-decisive small")) == ["Ana · Wed, Mar 4"]
  expect tab.texts(css(".stakes-harmless small")) == ["Di · Tue, Mar 3"]
  expect tab.texts(css(".stakes-shared small")) == ["Cy · Mon, Mar 2", "Bo · Thu, Mar 5"]
  expect tab.has_text(css(".stakes-decisive h2"), "Could change the winner")
  expect tab.has_text(css(".stakes-shared h2"), "May matter with other cases")
  expect tab.has_text(css(".stakes-harmless h2"), "Won't change the winner")
  expect tab.texts(css(".change")) == ["−54,000", "−300", "±0", "+6,300"]
  expect tab.texts(css(".figures dd")) == ["60,000", "60,000"]
  expect tab.is_visible(
    "60,000 was typed by hand. With one zero fewer it's 6,000, next to their usual 6,000."
  )
}

test "an overlap counts once before any verdict" {
  tab = open_office()
  open_case(tab, "One walk recorded twice")
  expect tab.texts(css(".figures dd")) == ["12,600", "9,600"]
  expect tab.has_text(css(".explanation"), "leaves out 3,000 doubled steps")
}

test "a late upload is explained by its silent days" {
  tab = open_office()
  open_case(tab, "3 days uploaded at once")
  expect tab.has_text(css(".explanation"), "Nothing arrived for 2 days, and then 21,001 steps did.")
  expect tab.has_text(css(".explanation"), "about 7,000 a day, next to their usual 7,000.")
}

test "a weekly upload is explained as one, with its spread suggested" {
  tab = open_office(
    more_rows: """
      Wes,Green,2026-03-08,phone,,,56007
      Wes,Green,2026-03-15,phone,,,56014
      Wes,Green,2026-03-22,phone,,,56021
      Wes,Green,2026-03-29,phone,,,56028
      """,
    last_day: 29,
  )
  expect tab.count(css(".ticket strong", text: "7 days uploaded at once")) == 4
  tab.click(css(".ticket small", text: "Wes · Sun, Mar 29"))
  expect tab.has_text(css(".explanation"), "about 8,004 a day, next to their usual 8,002.")
  expect tab.texts(css(".advised span")) == ["Spread all 56,028 over 7 days."]
  expect tab.is_visible("Usual day, 8,002")
}

test "one explanation doesn't hide the rest of a day's story" {
  tab = open_office("""
    Ana,Red,2026-03-04,hand,,,60000
    Ana,Red,2026-03-04,phone,,,300
    Ana,Red,2026-03-04,watch,,,400
    """)
  expect tab.texts(css("#case-title")) == ["The same entry sent twice"]
  expect tab.texts(css(".advised strong")) == ["Ask the walker"]
  expect tab.texts(css(".caveat")) == [
    "Where devices overlap, 300 doubled steps are already left out.",
    "Even with the repair it's a very big day, so it's worth asking.",
  ]
}
