// What the page says of a high day whose repair moves no total.
import test_tabs { BrowserTab, css }
import ./office { averages, choice, every_day, open_challenge, open_office }

with test_tabs

// Each of the Reds types 7,000 for five days, and 60,000 after four silent ones.
fn open_race(reds: [Str], blue_a_day: Int) -> BrowserTab {
  rows = reds.map(walker => {
    every_day("{walker},Red", "hand", 7000, 6) + "{walker},Red,2026-03-11,hand,,,60000\n"
  })

  open_challenge(rows.join("") + every_day("Bo,Blue", "watch", blue_a_day, 11), 11)
}

fn leaders_range(tab: BrowserTab) -> Text? {
  tab.attribute(css("li:first-child .track"), "aria-label")
}

test "a late upload could change the winner, if an ordinary day in its place would" {
  tab = open_race(["Ana"], 9000)
  expect averages(tab) == ["95,000", "90,000"]
  expect tab.texts(css(".stakes-decisive .ticket strong")) == ["5 days uploaded at once"]
  expect tab.texts(css(".advised span")) == ["Spread all 60,000 over 5 days."]
  expect tab.texts(css(".choice strong"))
    == ["Accept the claim", "Take the repair", "Ask the walker"]
  expect leaders_range(tab) == "From 42,000 to 95,000"
  expect tab.texts(css(".chance")) == ["Could win", "Could win"]
  expect tab.texts(css("h1")) == ["Red lead, for now"]

  tab.click(choice("Take the repair"))
  expect tab.is_visible("No day is in doubt.") and tab.texts(css("h1")) == ["Red lead"]
  expect averages(tab) == ["95,000", "90,000"]
}

test "a high upload could still change the winner once asked about, and only the answer scores" {
  tab = open_race(["Ana"], 9000)
  tab.click(choice("Ask the walker"))
  tab.click("Just mark as asked")
  expect tab.texts(css(".stakes-decisive .badge")) == ["Asked"]
  expect averages(tab) == ["95,000", "90,000"]
  tab.type("Their count for the day", "7000")
  tab.click("Use it")
  expect tab.texts(css("h1")) == ["Blue lead"] and averages(tab) == ["90,000", "42,000"]
}

test "a high upload won't change the winner if its team is ahead even with an ordinary day" {
  tab = open_race(["Ana"], 4000)
  expect tab.texts(css(".stakes-harmless small")) == ["Ana · Wed, Mar 11"]
  expect tab.texts(css(".chance")) == ["Ahead either way", "Behind either way"]
  expect tab.texts(css("h1")) == ["Red lead"]
}

test "a high upload could change the winner if an ordinary day would make a tie" {
  tab = open_race(["Ana"], 4200)
  expect tab.texts(css(".stakes-decisive small")) == ["Ana · Wed, Mar 11"]
}

test "two high uploads may matter together, though neither does alone" {
  tab = open_race(["Ana", "Al"], 5000)
  expect leaders_range(tab) == "From 42,000 to 95,000"
  expect tab.texts(css(".stakes-shared small")) == ["Ana · Wed, Mar 11", "Al · Wed, Mar 11"]
  expect tab.texts(css("h1")) == ["Red lead, for now"]
}

fn upset(tab: BrowserTab) -> List<Text> { tab.texts(css(".account .upset")) }

test "a case says who would lead at an ordinary day, until it's settled" {
  said: List<Text> = [
    "The lead rests on how big this day was. At an ordinary 7,000, Blue would lead.",
  ]

  tab = open_race(["Ana"], 9000)
  expect upset(tab) == said
  tab.click(choice("Ask the walker"))
  tab.click("Just mark as asked")
  expect upset(tab) == said
  tab.click(choice("Take the repair"))
  expect upset(tab).is_empty()
}

test "a case says who would be tied at an ordinary day" {
  tab = open_race(["Ana"], 4200)
  expect tab.has_text(css(".account .upset"), "At an ordinary 7,000, Red and Blue would be tied.")
}

test "a case doesn't speak of an ordinary day if that alone leaves the lead as it is" {
  (reds, blue_a_day) = each((1, 4000), (2, 5000))
  expect upset(open_race(["Ana", "Al"][..reds], blue_a_day)).is_empty()
}

test "a case doesn't speak of an ordinary day if its repair already shows what's at stake" {
  tab = open_office()
  expect tab.texts(css(".upset")) == ["Then Blue lead."]
}
