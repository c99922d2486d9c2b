import time { Date }
import ./fixtures { entry, march, on_day, total, week }

test "a new challenge takes its dates from its records, but not from a stray" {
  stray = Record { ..total(:hand, 1), date: Date { year: 2006, month: 3, day: 10 } }
  records = [on_day(20, total(:hand, 1)), stray, on_day(9, total(:hand, 1))]
  challenge = without_sample(sample_challenge(), records.map(record => entry("Ana", "", record)))
  period = Period { first: march(9), last: march(20) }
  expect challenge == Challenge { name: "Our step challenge", period }
}

test "a walker leaves with their last record" {
  var challenge = week([total(:hand, 1), total(:hand, 1)])
  remove(edit challenge, total(:hand, 1))
  expect challenge.records.size == 1 and challenge.team_of.has("Ana")
  remove(edit challenge, total(:hand, 1))
  expect challenge.team_of.size == 0
}
