import test_tabs { css, open_tab }
import ./office { averages, choice, open_office }

with test_tabs

test "a first visit opens on the sample, whose repairs hand the win to its third team" {
  set_time_limit(120s)
  tab = open_tab("/")
  expect tab.texts(css("h1")) == ["Sole Mates lead, for now"]
  for _ in 0..11 {
    tab.press(if tab.count(choice("Take the repair")) == 1 { "r" } else { "a" })
    tab.press("j")
  }

  expect tab.is_visible("The queue is clear")
  expect tab.texts(css("h1")) == ["Walkie Talkies lead"]

  // Sole Mates had 595,598 among four, less 54,000, 9,315 and 7,000.
  expect averages(tab)[1] == "131,321"
}

test "a tie is called a tie" {
  tab = open_office("Di,Green,2026-03-05,hand,,,17100")
  expect tab.texts(css(".upset")) == ["Then Blue and Green are tied."]
}

test "every screen fits a phone" {
  set_time_limit(120s)
  tab = open_tab("/")
  tab.resize(360, 800)
  for screen in ["Standings", "Records", "Queue"] {
    tab.click(screen)
    expect not tab.overflows_horizontally(css("html"))
  }
}

test "clicking and typing at random breaks nothing" {
  set_time_limit(120s)
  open_office().run_random_steps(200)
}

test "a stray click beside a dialog loses nothing that she typed" {
  set_time_limit(120s)
  (screen, opener, field) = each(
    ("Queue", choice("Ask the walker"), "Message"),
    ("Queue", "Settings", "Name"),
    ("Queue", "Import records", "Or paste cells"),
    ("Records", "Add a record", "Their note"),
  )

  tab = open_office()
  tab.click(screen)
  tab.click(opener)
  tab.type(field, "My own words")
  tab.point_at(css("dialog"), -30.0, 3.0)
  tab.pointer_down()
  tab.pointer_up()
  expect tab.value(field) == "My own words"
}

test "nothing is told only to a mouse" {
  tab = open_office()
  for screen in ["Standings", "Records", "Queue"] {
    tab.click(screen)
    expect tab.count(css("[data-tip]:not(button):not([tabindex='0']):not(.block)")) == 0
  }

  // A day can have hundreds of blocks, so they're listed in place of taking the focus.
  for ticket in tab.texts(css(".ticket small")) {
    tab.click(css(".ticket small", text: ticket))
    tab.click("Times and counts")
    expect tab.count(css(".timeline dd")) == tab.count(css(".block, .all-day"))
  }
}
