import test_tabs { css, open_tab }
import ./office { averages, choice, open_office, paste_cells, race }

with test_tabs

test "a first visit opens on the sample, whose repairs hand the win to its third team" {
  set_time_limit(120s)
  tab = open_tab("/")
  expect tab.texts(css("h1")) == ["Sole Mates lead, for now"]
  for _ in 0..11 {
    tab.press(if tab.count(choice("Take the repair")) == 1 { "r" } else { "a" })
    tab.press("j")
  }

  expect tab.is_visible("The queue is clear")
  expect tab.texts(css("h1")) == ["Walkie Talkies lead"]

  // Sole Mates had 595,598 among four, less 54,000, 9,315 and 7,000.
  expect averages(tab)[1] == "131,321"
}

test "the README's first case goes as it says" {
  tab = open_tab("/")
  paste_cells(tab, """
    walker,team,date,source,steps
    Ana,Red,2026-03-02,hand,6500
    Ana,Red,2026-03-03,hand,7000
    Ana,Red,2026-03-04,hand,60000
    Bo,Blue,2026-03-02,watch,8000
    Bo,Blue,2026-03-03,watch,9000
    Bo,Blue,2026-03-04,watch,8500
    """)
  expect tab.texts(css(".preview li")) == ["6 new records."]
  tab.click("Add them")
  expect tab.texts(css("h1")) == ["Red lead, for now"]
  expect race(tab) == ["Red", "73,500", "Blue", "25,500"]
  expect tab.texts(css(".ticket small")) == ["Ana · Wed, Mar 4"]
  expect tab.texts(css(".stakes-decisive .ticket strong")) == ["One zero too many"]
  expect tab.is_visible(
    "60,000 was typed by hand. With one zero fewer it's 6,000, next to their usual 7,000."
  )
  expect tab.texts(css(".advised span, .advised small")) == ["Count 6,000.", "Then Blue lead."]

  tab.click(choice("Take the repair"))
  expect tab.texts(css("h1")) == ["Blue lead"] and tab.is_visible("No day is in doubt.")
  expect race(tab) == ["Blue", "25,500", "Red", "19,500"]
  tab.click("Standings")
  expect tab.texts(css("tbody tr"))[1] == "Ana Red 73,500 – −54,000 19,500"
}

test "a tie is called a tie" {
  tab = open_office("Di,Green,2026-03-05,hand,,,17100")
  expect tab.texts(css(".upset")) == ["Then Blue and Green are tied."]
}

test "every screen fits a phone" {
  set_time_limit(120s)
  tab = open_tab("/")
  tab.resize(360, 800)
  for screen in ["Standings", "Records", "Queue"] {
    tab.click(screen)
    expect not tab.overflows_horizontally(css("html"))
  }
}

test "clicking and typing at random breaks nothing" {
  set_time_limit(120s)
  open_office().run_random_steps(200)
}

test "a stray click beside a dialog loses nothing that she typed" {
  set_time_limit(120s)
  (screen, opener, field) = each(
    ("Queue", choice("Ask the walker"), "Message"),
    ("Queue", "Settings", "Name"),
    ("Queue", "Import records", "Or paste cells"),
    ("Records", "Add a record", "Their note"),
  )

  tab = open_office()
  tab.click(screen)
  tab.click(opener)
  tab.type(field, "My own words")
  tab.point_at(css("dialog"), -30.0, 3.0)
  tab.pointer_down()
  tab.pointer_up()
  expect tab.value(field) == "My own words"
}

test "nothing is told only to a mouse" {
  tab = open_office()
  for screen in ["Standings", "Records", "Queue"] {
    tab.click(screen)
    expect tab.count(css("[data-tip]:not(button):not([tabindex='0']):not(.block)")) == 0
  }

  // A day can have hundreds of blocks, so they're listed in place of taking the focus.
  for ticket in tab.texts(css(".ticket small")) {
    tab.click(css(".ticket small", text: ticket))
    tab.click("Times and counts")
    expect tab.count(css(".timeline dd")) == tab.count(css(".block, .all-day"))
  }
}
