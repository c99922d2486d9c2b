// Plays drawn sessions on the built page, beside the proved rules. After every step, what the page
// has saved and what it shows have to be what those rules give.
import json
import random { Rng }
import test_tabs { BrowserTab, css, in_row, open_blank_tab }
import ./office { averages, choice, draft_ruling, import_rows, toggle_days_off }
import ./rules/case { Case }
import ./rules/challenge { Challenge, Stance, StandingRuling }
import ./rules/changes { Change }
import ./rules/drawn
import ./rules/fixtures { march }
import ./rules/impact
import ./rules/record { Record, clock_text }
import ./rules/review { Review, review_of }
import ./rules/sheet { Entry }
import ./story
import ./words

with test_tabs

type Step =
  | accept
  | repair
  | ask
  | reopen
  | give
  | withdraw
  | import_day
  | remove
  | day_off
  | undo
  | reload

const weekdays: [Str; 5] = ["Sun", "Mon", "Tue", "Wed", "Thu"]

fn label(case: Case) -> Text {
  day = Int(case.id.date.day)
  "{case.id.walker} · {weekdays[day - 1]}, Mar {day}"
}

fn row(record: Record) -> Text {
  times = record.span.map(span => "{clock_text(span.from)},{clock_text(span.to)}") else ","
  "{record.walker},,{record.date},{record.source.name},{times},{record.steps}"
}

// Opens one of the cases, if there are any.
fn open_one(tab: BrowserTab, cases: [Case], edit rng: Rng) -> Case? {
  if cases.is_empty() { return none }
  case = cases[rng.below(cases.size)]
  tab.click(css(".ticket small", text: label(case)))
  case
}

// Takes a step that changes the challenge, and returns the change that the organizer meant by it.
fn take_step(tab: BrowserTab, step: Step, challenge: Challenge, edit rng: Rng) -> Change? {
  now = review_of(challenge)
  match step {
    :accept => {
      case = try open_one(tab, now.queue, edit rng)
      if rng.below(2) == 0 { tab.press("a") } else { tab.click(choice("Accept the claim")) }
      :decide(case.verdict(:accepted))
    }
    :repair => {
      case = try open_one(tab, now.queue.filter(open => open.repair() is not none), edit rng)
      if rng.below(2) == 0 { tab.press("r") } else { tab.click(choice("Take the repair")) }
      :decide(case.verdict(:repaired(try case.repair())))
    }
    :ask => {
      case = try open_one(tab, now.queue, edit rng)
      if case.day.ruling is some(:asked) {
        tab.type("Their count for the day", "5000")
        tab.click("Use it")
        return :decide(case.verdict(:agreed(5000)))
      }

      tab.click(choice("Ask the walker"))
      tab.click("Just mark as asked")
      :decide(case.verdict(:asked))
    }
    :reopen => {
      case = try open_one(tab, now.decided + now.habitual, edit rng)

      // A key can't overrule a verdict.
      tab.press("a")
      tab.press("r")
      expect saved_in(tab) == challenge
      tab.click("Reopen")
      :reopen(case.id.walker, case.id.date)
    }
    :give => {
      cases = now.queue + now.decided + now.habitual
      case = try open_one(tab, cases.filter(any_case => any_case.habit() is not none), edit rng)
      walker: Text? = if rng.below(2) == 0 { none } else { case.id.walker }
      given = StandingRuling { habit: try case.habit(), walker, stance: Stance.all[rng.below(2)] }
      whom = if walker is none { "Everyone" } else { "Just {case.id.walker}" }
      said = draft_ruling(tab, whom, story.stance_name(given.habit, given.stance))
      forecast = impact.forecast(given, challenge, now)
      expect said[0].starts_with("It would settle {forecast.days.size} day")
      expect said[0].ends_with("{words.change_steps(forecast.change)}.")
      if forecast.changes_nothing {
        tab.click("Cancel")
        return none
      }

      tab.click("Give the ruling")
      :give(given)
    }
    :withdraw => {
      given = try challenge.standing_rulings.first()
      tab.click("Withdraw the ruling on {story.habit_name(given.habit)} for {story.whom(given)}")
      :withdraw(given)
    }
    :import_day => {
      kind = drawn.Kind.all[1 + rng.below(drawn.Kind.all.size - 1)]
      records = drawn.records_for(kind, drawn.walkers[rng.below(3)], 1 + rng.below(drawn.last_day))
      if records.any(record => challenge.records.has(record)) { return none }
      import_rows(tab, records.map(row).join("\n"))
      :add(records.map(record => Entry { record, team: "" }))
    }
    :remove => {
      record = challenge.records[rng.below(challenge.records.size)]
      if challenge.records.count(other => other == record) > 1 { return none }
      tab.click("Records")
      button = "Remove {record.walker}'s {record.steps.with_commas()} steps on {record.date}"
      tab.click(in_row(record.source.label, button))
      tab.click("Queue")
      :remove(record)
    }
    :day_off => {
      day = 1 + rng.below(drawn.last_day)
      toggle_days_off(tab, [day])
      days_off = challenge.period.dates()
        .filter(date => challenge.days_off.has(date) != (date == march(day)))
      :set_details(challenge.name, challenge.period, days_off)
    }
    :undo | :reload => none
  }
}

fn saved_in(tab: BrowserTab) -> Challenge? {
  json.try_decode<Challenge>(try tab.stored(:local, "challenge"))
}

fn expect_to_show(tab: BrowserTab, review: Review) {
  expect tab.texts(css(".teams .team")) == review.teams.map(team => team.name)
  expect averages(tab) == review.teams.map(team => team.average(team.steps).with_commas())
  expect tab.texts(css(".queue .ticket small")) == (review.queue + review.decided).map(label)

  // The standing rulings' days are left unfolded, so that the next step can open one.
  for nth in 1..=tab.count(css(".fold")) {
    folded = css(".rulings li:nth-child({nth}) .fold[aria-expanded=false]:enabled")
    if tab.count(folded) == 1 { tab.click(folded) }
  }

  expect tab.texts(css(".days .ticket small")).sorted() == review.habitual.map(label).sorted()
  for stakes in ["decisive", "shared", "harmless"] {
    expect tab.count(css(".stakes-{stakes} .ticket"))
      == review.queue.count(case => case.stakes.name == stakes)
  }
}

// Whatever the verdict was, going on never passes over a case that she hasn't dealt with.
fn expect_to_go_on_in_order(tab: BrowserTab, queue: [Case]) {
  first_new = queue.find_where(case => case.day.ruling is none) else return
  tab.click("Next case")
  opened = tab.texts(css(".ticket[aria-current=true] small"))
  expect queue[..=first_new].any(case => opened == [label(case)])
}

test "the page saves and shows what the rules say, through a drawn session" {
  set_time_limit(120s)
  seed = each(0..8)
  var challenge = drawn.challenge_of(drawn.kinds_from(u32(seed))), earlier = List<Challenge>()
  var rng = random.new(u32(seed))
  tab = open_blank_tab()
  tab.store(:local, "challenge", json.encode(challenge))
  tab.visit("/")

  var steps = Step.all[..] + Step.all + [Step.repair, :repair, :ask, :ask, :give]
  rng.shuffle(edit steps)
  for step in steps {
    if take_step(tab, step, challenge, edit rng) is some(change) {
      earlier.push(challenge)
      changes.apply(edit challenge, change)
      if change is :decide(_) { expect_to_go_on_in_order(tab, review_of(challenge).queue) }
    } else if step == :undo and earlier.pop() is some(before) {
      tab.click("Undo")
      challenge = before
    } else if step == :reload {
      tab.reload()
      earlier.clear()
    }

    expect saved_in(tab) == challenge
    expect tab.is_disabled("Undo") == earlier.is_empty()
    expect_to_show(tab, review_of(challenge))
  }
}
