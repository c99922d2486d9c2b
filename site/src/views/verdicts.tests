import test_tabs { css, open_tab }
import ../office { averages, choice, open_case, open_office }

with test_tabs

test "a repair does what its button says, lasts through a reload, and can be reopened" {
  tab = open_office()
  expect tab.texts(css(".advised span")) == ["Count 6,000."]
  expect tab.texts(css(".choice:first-child span")) == ["Count 60,000."]
  expect tab.texts(css(".upset")) == ["Then Blue lead."]
  tab.click(choice("Take the repair"))
  expect tab.is_visible("You took the repair. The day counts 6,000 steps.")
  tab.reload()
  expect tab.texts(css("h1")) == ["Blue lead"]
  expect averages(tab) == ["32,600", "30,001", "15,500"]
  expect tab.texts(css(".settled .change")) == ["−54,000"]
  open_case(tab, "One zero too many")
  expect tab.texts(css(".figures dd")) == ["60,000", "6,000"]
  tab.click("Reopen")
  expect averages(tab) == ["57,001", "32,600", "15,500"]
}

test "accepting every claim clears the queue and changes no score" {
  tab = open_office()
  for next in ["Next case", "Next case", "Next case", "Finish"] {
    tab.click(choice("Accept the claim"))
    tab.click(next)
  }

  expect tab.is_visible("The queue is clear") and tab.is_visible("No day is in doubt.")
  expect tab.count(css(".proviso", text: "accepted")) == 4
  expect averages(tab) == ["57,001", "32,600", "15,500"]
}

test "a spread moves steps between days, and keeps the total" {
  tab = open_office()
  open_case(tab, "3 days uploaded at once")
  tab.click(choice("Take the repair"))
  expect averages(tab) == ["57,001", "32,600", "15,500"]
  expect tab.texts(css(".figures dd")) == ["21,001", "7,001"]
  tab.click("Wed, Mar 4: 7,000")
  expect tab.is_visible("This day has its share of a late upload that you spread.")
}

test "a double click gives one verdict, and Undo goes back to its case" {
  tab = open_office()
  tab.double_click(choice("Take the repair"))
  tab.double_click("Next case")
  expect tab.count(css(".settled .ticket")) == 1
  tab.click("Undo")
  expect tab.texts(css(".figures dd")) == ["60,000", "60,000"]
  expect tab.is_disabled("Undo")
}

test "two tabs keep each other's verdicts" {
  tab = open_office()
  other = open_tab("/")
  open_case(other, "A digit went missing")
  tab.click(choice("Take the repair"))
  other.click(choice("Take the repair"))
  expect averages(tab) == ["32,600", "30,001", "21,800"]
  expect averages(other) == averages(tab)
  expect tab.is_disabled("Undo")
}
