import test_tabs { css, role, wait }
import ../office { open_challenge, open_office, toggle_days_off }

test "the race shows each team's steps per walker, its range and its chance" with test_tabs {
  tab = open_office()
  expect tab.texts(css("h1")) == ["Red lead, for now"]
  expect tab.is_visible("4 days are in doubt, and 2 teams could still win on your verdicts.")
  expect tab.texts(css(".teams .team")) == ["Red", "Blue", "Green"]
  expect tab.texts(css(".average")) == ["57,001", "32,600", "15,500"]
  expect tab.texts(css(".chance")) == ["Could win", "Could win", "Behind either way"]

  // Ana's repair would take 54,000 from Red, and an ordinary day for Bo 14,001.
  expect tab.attribute(css("li:first-child .track"), "aria-label") == "From 23,000 to 57,001"
  expect tab.attribute(css("li:last-child .track"), "aria-label") == "From 15,500 to 21,800"

  // The axis runs from 13,839 to 58,662.
  expect tab.attribute(css("li:first-child .band"), "style") == "left: 20.44%; width: 75.86%;"
  expect tab.attribute(css("li:last-child .dot"), "style") == "left: 3.71%;"
}

test "the race is still open if it takes two repairs to change the lead" with test_tabs {
  // Green has 60,000 to Red's 57,001, and each of the last two days may lose 2,000. Neither is
  // high.
  tab = open_office("""
    Di,Green,2026-03-04,phone,,,5000
    Di,Green,2026-03-05,phone,,,15750
    Di,Green,2026-03-05,hand,,,2000
    Di,Green,2026-03-05,hand,,,2000
    Di,Green,2026-03-06,phone,,,15750
    Di,Green,2026-03-06,hand,,,2000
    Di,Green,2026-03-06,hand,,,2000
    """)
  expect tab.count(css(".stakes-decisive")) == 0
  expect tab.texts(css("h1")) == ["Green lead, for now"]
  expect tab.is_visible("6 days are in doubt, and 2 teams could still win on your verdicts.")
}

test "a team's range can be read from the keyboard" with test_tabs {
  tab = open_office()
  tab.focus("Import records")
  var tips = List<Text>()
  for _ in 0..4 {
    tab.press("tab")
    wait(1s)
    tips.append(tab.texts(role(:tooltip)))
  }

  expect tips == ["From 23,000 to 57,001", "From 32,300 to 32,600", "From 15,500 to 21,800"]
}

test "the banner names the days off, and gives a run of three or more by its ends" with test_tabs {
  tab = open_office(last_day: 15)
  expect tab.count(css(".days-off")) == 0
  toggle_days_off(tab, [4])
  expect tab.texts(css(".race .days-off")) == ["Day off, not counted: Mar 4"]
  toggle_days_off(tab, [15, 13, 14, 7, 8])
  expect tab.texts(css(".race .days-off"))
    == ["Days off, not counted: Mar 4, Mar 7, Mar 8, Mar 13 to Mar 15"]
}

test "the days off are named even when they leave no race" with test_tabs {
  tab = open_challenge("Ana,Red,2026-03-04,watch,,,8000", 6)
  toggle_days_off(tab, [4])
  expect tab.is_visible("Office has no steps yet")
  expect tab.texts(css(".days-off")) == ["Day off, not counted: Mar 4"]
}
