import test_tabs { BrowserTab, css }
import ../office { averages, choice, open_case, open_challenge, open_office }

with test_tabs

test "the case that could change the winner is first, and is open" {
  tab = open_office()
  expect tab.texts(css(".stakes-decisive small")) == ["Ana · Wed, Mar 4"]
  expect tab.texts(css(".stakes-harmless small")) == ["Di · Tue, Mar 3"]
  expect tab.texts(css(".stakes-shared small")) == ["Cy · Mon, Mar 2", "Bo · Thu, Mar 5"]
  expect tab.has_text(css(".stakes-decisive h2"), "Could change the winner")
  expect tab.has_text(css(".stakes-shared h2"), "May matter with other cases")
  expect tab.has_text(css(".stakes-harmless h2"), "Won't change the winner")
  expect tab.texts(css(".change")) == ["−54,000", "−300", "±0", "+6,300"]
  expect tab.texts(css(".figures dd")) == ["60,000", "60,000"]
  expect tab.is_visible(
    "60,000 was typed by hand. With one zero fewer it's 6,000, next to their usual 6,000."
  )
}

test "an overlap counts once before any verdict" {
  tab = open_office()
  open_case(tab, "One walk recorded twice")
  expect tab.texts(css(".figures dd")) == ["12,600", "9,600"]
  expect tab.has_text(css(".explanation"), "leaves out 3,000 doubled steps")
}

test "a late upload is explained by its silent days" {
  tab = open_office()
  open_case(tab, "3 days uploaded at once")
  expect tab.has_text(css(".explanation"), "Nothing arrived for 2 days, and then 21,001 steps did.")
  expect tab.has_text(css(".explanation"), "about 7,000 a day, next to their usual 7,000.")
}

test "a weekly upload is explained as one, with its spread suggested" {
  tab = open_office(
    more_rows: """
      Wes,Green,2026-03-08,phone,,,56007
      Wes,Green,2026-03-15,phone,,,56014
      Wes,Green,2026-03-22,phone,,,56021
      Wes,Green,2026-03-29,phone,,,56028
      """,
    last_day: 29,
  )
  expect tab.count(css(".ticket strong", text: "7 days uploaded at once")) == 4
  tab.click(css(".ticket small", text: "Wes · Sun, Mar 29"))
  expect tab.has_text(css(".explanation"), "about 8,004 a day, next to their usual 8,002.")
  expect tab.texts(css(".advised span")) == ["Spread all 56,028 over 7 days."]
  expect tab.is_visible("Usual day, 8,002")
}

test "one explanation doesn't hide the rest of a day's story" {
  tab = open_office("""
    Ana,Red,2026-03-04,hand,,,60000
    Ana,Red,2026-03-04,phone,,,300
    Ana,Red,2026-03-04,watch,,,400
    """)
  expect tab.texts(css("#case-title")) == ["The same entry sent twice"]
  expect tab.texts(css(".advised strong")) == ["Ask the walker"]
  expect tab.texts(css(".caveat")) == [
    "Where devices overlap, 300 doubled steps are already left out.",
    "Even with the repair it's a very big day, so it's worth asking.",
  ]
}

// Ana's watch sends 49,000 every Sunday.
fn open_sundays(times: Str) -> BrowserTab {
  rows = ["08", "15", "22"].map(day => "Ana,Red,2026-03-{day},watch,{times},49000")
  open_challenge(rows.join("\n"), 22)
}

test "a week that's timed as one whole day is a late upload" {
  tab = open_sundays("00:00,23:59")
  expect tab.texts(css(".ticket strong")) == List.filled(3, "7 days uploaded at once")
  for _ in 0..3 {
    expect tab.has_text(css(".explanation"), "about 7,000 a day, next to their usual 7,000.")
    tab.click(choice("Take the repair"))
    tab.press("j")
  }

  expect tab.is_visible("The queue is clear") and averages(tab) == ["147,000"]
  for sunday in ["Mar 8", "Mar 22"] {
    tab.click(css(".ticket small", text: "Ana · Sun, {sunday}"))
    expect tab.count(css(".day[aria-label$=': 7,000']")) == 14
  }
}

test "a week's steps that are timed as just twelve hours are a very long walk" {
  tab = open_sundays("08:00,20:00")
  expect tab.texts(css(".ticket strong")) == List.filled(3, "A very long walk")
}
