import json
import ./challenge { Challenge, Stance }
import ./changes { apply }
import ./diary { diary_of }
import ./fixtures {
  anas_overlap, entries_in, from_rows, march, rule, two_device_week, with_days_off,
}
import ./review { review_of }
import ./sample { sample_challenge }

fn devices(walker: Text?, stance: Stance) -> StandingRuling {
  StandingRuling { habit: :two_devices, walker, stance }
}

fn copies(walker: Text?, stance: Stance) -> StandingRuling {
  StandingRuling { habit: :typed_copies, walker, stance }
}

fn week_with(rulings: [StandingRuling]) -> Challenge {
  var challenge = from_rows(two_device_week(), 6)
  for given in rulings { apply(edit challenge, :give(given)) }
  challenge
}

fn scores_of(challenge: Challenge, walker: Str) -> List<Int> {
  diary_of(challenge, walker, "").scores
}

fn open_days(challenge: Challenge) -> List<Text> {
  review_of(challenge).queue.map(case => "{case.id.walker} {case.id.date.day}").sorted()
}

fn anas_open_days(challenge: Challenge) -> List<Text> {
  open_days(challenge).filter(label => label.starts_with("Ana"))
}

fn evening_walk(day: Int) -> changes.Change {
  :add(entries_in("Ana,Red,{march(day)},phone,18:00,18:20,2000"))
}

test "a walker's own ruling outranks the one for everyone, whichever came first" {
  (own, common) = (devices("Ana", :accept), devices(none, :repair))
  var challenge = week_with(each([own, common], [common, own]))
  expect scores_of(challenge, "Ana").sum() == 50_625 and open_days(challenge).is_empty()
  apply(edit challenge, :withdraw(own))
  expect scores_of(challenge, "Ana").sum() == 37_500 and scores_of(challenge, "Bo").sum() == 45_000
  apply(edit challenge, :withdraw(common))
  expect challenge == week_with([]) and open_days(challenge).size == 10
}

test "a new ruling replaces only the one for the same habit and the same people" {
  others = [devices(none, :repair), devices("Bo", :repair), copies("Ana", :repair)]
  challenge = week_with([devices("Ana", :repair)][..] + others + [devices("Ana", :accept)])
  expect challenge.standing_rulings == others[..] + [devices("Ana", :accept)]
}

test "a day under a standing ruling is worked out afresh as its records come and go" {
  var challenge = week_with([devices("Ana", :repair)])
  apply(edit challenge, evening_walk(2))
  expect scores_of(challenge, "Ana")[0] == 9500 and anas_open_days(challenge).is_empty()

  // This makes it a high day, for as long as it's there.
  hike = entries_in("Ana,Red,2026-03-02,watch,12:00,15:00,15000")
  apply(edit challenge, :add(hike))
  expect scores_of(challenge, "Ana")[0] == 27_125 and anas_open_days(challenge) == ["Ana 2"]
  apply(edit challenge, :remove(hike[0].record))
  expect scores_of(challenge, "Ana")[0] == 9500 and anas_open_days(challenge).is_empty()
}

test "a standing ruling passes over a day's own verdict, even if it has lapsed or only asks" {
  var challenge = week_with([])
  rule(edit challenge, "Ana", 2, :accepted)
  rule(edit challenge, "Ana", 3, :asked)
  rule(edit challenge, "Ana", 4, :accepted)
  apply(edit challenge, evening_walk(4))
  apply(edit challenge, :give(devices("Ana", :repair)))
  expect scores_of(challenge, "Ana") == [10_125, 10_125, 12_125, 7500, 7500]
  expect anas_open_days(challenge) == ["Ana 3", "Ana 4"]

  // Once she stops waiting, nothing holds the day back.
  apply(edit challenge, :reopen("Ana", march(3)))
  expect anas_open_days(challenge) == ["Ana 4"]
}

test "a reopened day waits for a new ruling that applies to it" {
  var challenge = week_with([devices("Ana", :repair)])
  apply(edit challenge, :reopen("Ana", march(4)))
  for other in [devices("Bo", :repair), copies("Ana", :repair), devices(none, :repair)] {
    apply(edit challenge, :give(other))
    expect anas_open_days(challenge) == ["Ana 4"]
  }

  apply(edit challenge, :withdraw(devices("Ana", :repair)))
  apply(edit challenge, evening_walk(4))
  expect open_days(challenge) == ["Ana 4"]
  apply(edit challenge, :give(devices(none, :repair)))
  expect open_days(challenge).is_empty() and scores_of(challenge, "Ana")[2] == 9500
}

test "a standing ruling counts a typed copy once, unless its day is high" {
  watch = [2, 3, 4, 5, 6, 7].map(day => "Di,Red,{march(day)},watch,,,8000").join("\n")
  var challenge = from_rows(
    """
      {watch}
      Di,Red,2026-03-06,hand,,,7900
      Di,Red,2026-03-07,hand,,,7900
      Di,Red,2026-03-08,watch,,,11000
      Di,Red,2026-03-08,hand,,,11000
      """,
    8,
  )
  expect review_of(challenge).queue
      .count(case => case.finding?.explanation is some(:copied_from_device(_)))
    == 3
  expect scores_of(challenge, "Di").sum() == 85_800
  apply(edit challenge, :give(copies("Di", :repair)))
  expect scores_of(challenge, "Di")[4..] == [8000, 8000, 22_000]
    and open_days(challenge) == ["Di 8"]
  expect scores_of(challenge, "Di").sum() == 70_000

  // Accepting passes over it too.
  apply(edit challenge, :give(copies("Di", :accept)))
  expect scores_of(challenge, "Di").sum() == 85_800 and open_days(challenge) == ["Di 8"]
}

test "a standing ruling leaves an impossible pace in the queue, and a small overlap alone" {
  var challenge = from_rows(
    """
      Ed,Red,2026-03-02,phone,10:00,10:10,8000
      Ed,Red,2026-03-02,hand,,,8000
      Flo,Blue,2026-03-02,watch,08:00,08:10,300
      Flo,Blue,2026-03-02,phone,08:00,08:10,400
      """,
    2,
  )
  for given in [copies(none, :repair), devices(none, :repair)] {
    apply(edit challenge, :give(given))
  }

  expect open_days(challenge) == ["Ed 2"] and review_of(challenge).habitual.is_empty()
  expect scores_of(challenge, "Ed") == [16_000] and scores_of(challenge, "Flo") == [400]
}

test "a walker's rulings leave with them, and starting over clears the rest" {
  var challenge =
    week_with([devices("Ana", :repair), devices("Bo", :accept), copies(none, :repair)])
  for record in copy challenge.records.filter(record => record.walker == "Ana") {
    expect challenge.standing_rulings.size == 3
    apply(edit challenge, :remove(record))
  }

  expect challenge.standing_rulings == [devices("Bo", :accept), copies(none, :repair)]
  apply(edit challenge, :start_over(copy challenge))
  expect challenge.standing_rulings.is_empty()
}

test "taking out the sample keeps only the rulings for walkers whom she added" {
  var challenge = sample_challenge()
  apply(edit challenge, :add(entries_in(anas_overlap(2))))
  for walker in ["Priya Nair", "Ana"] {
    apply(edit challenge, :give(devices(walker, :repair)))
    apply(edit challenge, :reopen(walker, march(7)))
  }

  apply(edit challenge, :give(devices(none, :repair)))
  apply(edit challenge, :replace_sample(entries_in("Priya Nair,Red,2026-03-07,watch,,,9000")))
  expect challenge.standing_rulings == [devices("Ana", :repair)]
  expect challenge.reopened.map(id => id.walker) == ["Ana"]
}

test "a challenge that was saved before standing rulings opens as it was" {
  saved = `{"name":"Office","period":{"first":"2026-03-02","last":"2026-03-02"},`
    + `"team_of":{"Bo":"Blue"},"records":[{"walker":"Bo","date":"2026-03-02","source":"watch",`
    + `"steps":9000,"note":""}],"verdicts":[],"is_sample":false}`
  expect json.try_decode<Challenge>(saved) == from_rows("Bo,Blue,2026-03-02,watch,,,9000", 2)
}

test "a new ruling doesn't release a reopened day while it's off, as it wouldn't settle it then" {
  var challenge = with_days_off(week_with([]), [4])
  for day in [3, 4] { apply(edit challenge, :reopen("Ana", march(day))) }
  apply(edit challenge, :give(devices(none, :repair)))
  expect open_days(challenge).is_empty() and open_days(with_days_off(challenge, [])) == ["Ana 4"]
}

test "a challenge that was saved before days off opens as it was" {
  saved = `{"name":"Office","period":{"first":"2026-03-02","last":"2026-03-02"},`
    + `"team_of":{"Bo":"Blue"},"records":[{"walker":"Bo","date":"2026-03-02","source":"watch",`
    + `"steps":9000,"note":""}],"verdicts":[],"reopened":[],"standing_rulings":[],`
    + `"is_sample":false}`
  expect json.try_decode<Challenge>(saved) == from_rows("Bo,Blue,2026-03-02,watch,,,9000", 2)
}
