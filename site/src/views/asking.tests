import test_tabs { css, role }
import ../office { averages, choice, open_case, open_office }

with test_tabs

test "asking copies a note and costs nothing, and the answer becomes the count" {
  tab = open_office()
  tab.click(choice("Ask the walker"))
  message = tab.value("Message")
  expect message.contains(
    "The entry says 60,000. Is that right, or did you mean something like 6,000?"
  )
  tab.click("Copy and mark as asked")
  expect tab.copied() == message
  expect averages(tab)[0] == "57,001"
  expect tab.texts(css(".stakes-decisive .badge")) == ["Asked"]
  tab.click("Use it")
  expect tab.texts(role(:alert)) == ["Enter a whole number of steps."]
  tab.type("Their count for the day", "16,000")
  tab.click("Use it")
  expect averages(tab)[0] == "35,001"
}

test "a canceled question leaves no trace" {
  tab = open_office()
  tab.click(choice("Ask the walker"))
  tab.click("Cancel")
  expect tab.count(css(".ticket .badge")) == 0 and tab.is_disabled("Undo")
}

test "an answer can't bring doubled minutes back, or follow the organizer to another case" {
  tab = open_office()
  for title in ["One zero too many", "One walk recorded twice"] {
    open_case(tab, title)
    tab.click(choice("Ask the walker"))
    tab.click("Just mark as asked")
  }

  tab.type("Their count for the day", "12600")
  tab.click("Use it")
  expect tab.has_text(role(:alert), "The devices measured 9,600")
  expect tab.texts(css(".figures dd")) == ["12,600", "9,600"]
  open_case(tab, "One zero too many")
  expect tab.value("Their count for the day") == ""
}

test "an answer may be all that the devices measured, and not a step more" {
  tab = open_office()
  open_case(tab, "One walk recorded twice")
  tab.click(choice("Ask the walker"))
  tab.click("Just mark as asked")
  tab.type("Their count for the day", "9601")
  tab.click("Use it")
  expect tab.has_text(role(:alert), "The devices measured 9,600")
  tab.type("Their count for the day", "9600")
  tab.click("Use it")
  expect tab.is_visible("You entered the walker's answer. The day counts 9,600 steps.")
}

test "after asking, the next case is still one that could change the winner" {
  // Green has 57,500 to Red's 57,001, and either of these repairs would lose it the lead.
  tab = open_office("""
    Di,Green,2026-03-05,hand,,,21013
    Di,Green,2026-03-06,hand,,,20987
    """)
  expect tab.texts(css(".stakes-decisive small")) == ["Di · Thu, Mar 5", "Di · Fri, Mar 6"]
  tab.click(choice("Ask the walker"))
  tab.click("Just mark as asked")
  tab.click("Next case")
  expect tab.texts(css(".who small")) == ["Green · Fri, Mar 6"]
}
