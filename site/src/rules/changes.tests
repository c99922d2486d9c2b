import ./diary { diary_of }
import ./fixtures { march, rule, total, week, with_days_off }

fn score(challenge: Challenge) -> Int { diary_of(challenge, "Ana", "Red").score() }

fn added(record: Record) -> Change { :add([Entry { record, team: "" }]) }

test "a verdict lapses while its day's records differ, and returns when they're the same again" {
  var challenge = week([total(:hand, 60_000)])
  rule(edit challenge, "Ana", 1, :repaired(:recount(6000)))
  apply(edit challenge, added(total(:phone, 500)))
  expect score(challenge) == 60_500
  apply(edit challenge, :remove(total(:phone, 500)))
  expect score(challenge) == 6000
}

test "a walker who leaves and comes back has no verdicts, and nobody else loses theirs" {
  var challenge = week([total(:hand, 60_000)])
  apply(edit challenge, added(Record { ..total(:hand, 50_000), walker: "Bo" }))
  for walker in ["Ana", "Bo"] { rule(edit challenge, walker, 1, :repaired(:recount(6000))) }
  apply(edit challenge, :remove(total(:hand, 60_000)))
  apply(edit challenge, added(total(:hand, 60_000)))
  expect score(challenge) == 60_000
  expect challenge.verdicts.map(verdict => verdict.walker) == ["Bo"]
}

test "a new challenge has no verdicts" {
  var challenge = week([total(:hand, 60_000)])
  rule(edit challenge, "Ana", 1, :repaired(:recount(6000)))
  fresh = copy challenge
  apply(edit challenge, :start_over(fresh))
  expect score(challenge) == 60_000
}

test "a day is no longer reopened once its walker has left, or in a new challenge" {
  var challenge = week([total(:hand, 60_000)])
  apply(edit challenge, added(Record { ..total(:hand, 50_000), walker: "Bo" }))
  for walker in ["Ana", "Bo"] { apply(edit challenge, :reopen(walker, march(1))) }
  apply(edit challenge, :remove(total(:hand, 60_000)))
  expect challenge.reopened.map(id => id.walker) == ["Bo"]
  apply(edit challenge, :start_over(copy challenge))
  expect challenge.reopened.is_empty()
}

test "settings that leave no day to count save nothing, not even the name" {
  var challenge = week([total(:hand, 7000)])
  apply(edit challenge, :set_details("Renamed", challenge.period, challenge.period.dates()))
  expect challenge == week([total(:hand, 7000)])
}

test "days off are saved once each and in order, and starting over clears them" {
  var challenge = week([])
  apply(edit challenge, :set_details("Test", challenge.period, [5, 9, 2, 5].map(march)))
  expect challenge == with_days_off(week([]), [2, 5])
  apply(edit challenge, :start_over(copy challenge))
  expect challenge == week([])
}

test "taking out the sample keeps the days off only if she set her own dates" {
  (last_day, kept) = each((15, List<Int>()), (20, [4]))
  var challenge = sample_challenge()
  period = Period { first: march(2), last: march(last_day) }
  apply(edit challenge, :set_details("Ours", period, [march(4)]))
  apply(edit challenge, :replace_sample([2, 15].map(day => Entry {
    record: Record { ..total(:hand, 1), date: march(day) },
    team: "",
  })))

  expect challenge.period == period and challenge.days_off == kept.map(march)
}
