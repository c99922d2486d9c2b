import ./diary { diary_of }
import ./fixtures { march, rule, total, week }

fn score(challenge: Challenge) -> Int { diary_of(challenge, "Ana", "Red").score() }

fn added(record: Record) -> Change { :add([Entry { record, team: "" }]) }

test "a verdict rests while its day's records differ, and returns when they're the same again" {
  var challenge = week([total(:hand, 60_000)])
  rule(edit challenge, "Ana", 1, :repaired(:recount(6000)))
  apply(edit challenge, added(total(:phone, 500)))
  expect score(challenge) == 60_500
  apply(edit challenge, :remove(total(:phone, 500)))
  expect score(challenge) == 6000
}

test "a walker who leaves and comes back has no verdicts, and nobody else loses theirs" {
  var challenge = week([total(:hand, 60_000)])
  apply(edit challenge, added(Record { ..total(:hand, 50_000), walker: "Bo" }))
  for walker in ["Ana", "Bo"] { rule(edit challenge, walker, 1, :repaired(:recount(6000))) }
  apply(edit challenge, :remove(total(:hand, 60_000)))
  apply(edit challenge, added(total(:hand, 60_000)))
  expect score(challenge) == 60_000
  expect challenge.verdicts.map(verdict => verdict.walker) == ["Bo"]
}

test "a new challenge has no verdicts" {
  var challenge = week([total(:hand, 60_000)])
  rule(edit challenge, "Ana", 1, :repaired(:recount(6000)))
  fresh = copy challenge
  apply(edit challenge, :start_over(fresh))
  expect score(challenge) == 60_000
}

test "a day is no longer reopened once its walker has left, or in a new challenge" {
  var challenge = week([total(:hand, 60_000)])
  apply(edit challenge, added(Record { ..total(:hand, 50_000), walker: "Bo" }))
  for walker in ["Ana", "Bo"] { apply(edit challenge, :reopen(walker, march(1))) }
  apply(edit challenge, :remove(total(:hand, 60_000)))
  expect challenge.reopened.map(id => id.walker) == ["Bo"]
  apply(edit challenge, :start_over(copy challenge))
  expect challenge.reopened.is_empty()
}
