import time { Date }
import ./fixtures { march, on_day, total, walk, week, with_days_off }

fn entry(walker: Str, team: Str, record: Record) -> Entry {
  Entry { record: Record { ..record, walker }, team }
}

test "adding the same entries again adds nothing" (entries: List<Entry>) {
  var challenge = week([])
  expect merge(edit challenge, entries).added == entries.size
  once = copy challenge
  expect merge(edit challenge, entries).already_there == entries.size
  expect challenge.records == once.records
}

test "a row that the file repeats is kept" {
  var challenge = week([total(:hand, 7000)])
  repeated = entry("Ana", "Red", total(:hand, 7000))
  expect merge(edit challenge, [repeated, repeated]) == Report { added: 1, already_there: 1 }
}

test "a record is skipped only if it differs in nothing but its note or its name's spelling" {
  there = walk(:phone, 480, 540, 6000)
  others = [
    entry("Bo", "Red", there),
    entry("Ana", "Red", on_day(2, there)),
    entry("Ana", "Red", walk(:watch, 480, 540, 6000)),
    entry("Ana", "Red", walk(:phone, 480, 541, 6000)),
    entry("Ana", "Red", walk(:phone, 480, 540, 6001)),
    entry("Ana", "Red", total(:phone, 6000)),
  ]

  expect preview(week([there]), others) == Report { added: 6 }
  expect preview(week([there]), [entry("ANA", "", Record { ..there, note: "Park" })])
    == Report { already_there: 1 }
}

test "names match whatever their case, and a move is reported" {
  var challenge = week([total(:hand, 7000)])
  report = merge(edit challenge, [
    entry("Bo", "RED", total(:hand, 1)),
    entry("ANA", "Blue", total(:hand, 2)),
    entry("bo", "", total(:hand, 3)),
    entry("Cy", "", on_day(8, total(:hand, 4))),
  ])

  expect report == Report {
    added: 4,
    outside: 1,
    moves: ["Ana moves from Red to Blue."],
    newly_teamless: ["Cy"],
  }

  expect challenge.team_of.map((walker, team) => "{walker} {team}")
    == ["Ana Blue", "Bo Red", "Cy No team"]
}

test "a new challenge takes its dates from its records, but not from a stray" {
  stray = Record { ..total(:hand, 1), date: Date { year: 2006, month: 3, day: 10 } }
  records = [on_day(20, total(:hand, 1)), stray, on_day(9, total(:hand, 1))]
  challenge = without_sample(sample_challenge(), records.map(record => entry("Ana", "", record)))
  period = Period { first: march(9), last: march(20) }
  expect challenge == Challenge { name: "Our step challenge", period }
}

test "a walker leaves with their last record" {
  var challenge = week([total(:hand, 1), total(:hand, 1)])
  remove(edit challenge, total(:hand, 1))
  expect challenge.records.size == 1 and challenge.team_of.has("Ana")
  remove(edit challenge, total(:hand, 1))
  expect challenge.team_of.size == 0
}

test "only those who end up on No team, and weren't on it, are reported" {
  var challenge = week([total(:hand, 7000)])
  challenge.team_of["Bo"] = each("No team", "NO TEAM")
  rows: List<(Str, Str)> = [("Bo", ""), ("Cy", ""), ("Di", ""), ("Di", "Red"), ("Ana", "no team")]
  entries = rows.map(((walker, team)) => entry(walker, team, total(:hand, 1)))
  expect preview(challenge, entries).newly_teamless == ["Ana", "Cy"]
}

test "only new records are reported to fall on days off" {
  challenge = with_days_off(week([total(:hand, 7000)]), [1, 2])
  entries = [1, 2, 3, 8].map(day => entry("Ana", "Red", on_day(day, total(:hand, 7000))))
  expect preview(challenge, entries)
    == Report { added: 3, already_there: 1, outside: 1, on_days_off: 1 }
}
