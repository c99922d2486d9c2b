import ./challenge { Ruling }
import ./fixtures { march, on_day, rule, total, walk, week, with_days_off }

fn scores(challenge: Challenge) -> List<Int> { diary_of(challenge, "Ana", "Red").scores }

test "sixty thousand steps stand until a verdict recounts them" {
  var challenge = week([total(:hand, 60_000)])
  expect scores(challenge) == [60_000, 0, 0, 0, 0, 0, 0]
  rule(edit challenge, "Ana", 1, :asked)
  expect scores(challenge)[0] == 60_000
  rule(edit challenge, "Ana", 1, :repaired(:recount(6000)))
  expect scores(challenge)[0] == 6000
  challenge.reopen("Ana", march(1))
  expect scores(challenge)[0] == 60_000
}

test "a spread keeps its odd steps" {
  var challenge = week([total(:phone, 500), on_day(4, total(:phone, 30_002))])
  rule(edit challenge, "Ana", 4, :repaired(:spread(3)))
  expect scores(challenge) == [500, 10_000, 10_001, 10_001, 0, 0, 0]
}

test "a spread lapses when one of its silent days gets a record" {
  var challenge = week([on_day(4, total(:phone, 30_000))])
  rule(edit challenge, "Ana", 4, :repaired(:spread(3)))
  challenge.records.push(on_day(2, total(:watch, 9000)))
  expect scores(challenge) == [0, 9000, 0, 30_000, 0, 0, 0]
  expect diary_of(challenge, "Ana", "Red").days[3].has_lapsed
}

test "a spread can't push steps out of the challenge" {
  var challenge = week([on_day(2, total(:phone, 30_000))])
  rule(edit challenge, "Ana", 2, :repaired(:spread(3)))
  expect scores(challenge) == [0, 30_000, 0, 0, 0, 0, 0]
}

test "a recount doesn't swallow steps that arrive after it" {
  var challenge = week([total(:hand, 60_000)])
  rule(edit challenge, "Ana", 1, :repaired(:recount(6000)))
  challenge.records.push(walk(:watch, 0, 10, 900))
  expect scores(challenge)[0] == 60_900
}

test "no verdict brings doubled minutes back" {
  var challenge = week([walk(:watch, 0, 60, 6000), walk(:phone, 0, 60, 5900)])
  rule(edit challenge, "Ana", 1, :accepted)
  expect scores(challenge)[0] == 6000
  rule(edit challenge, "Ana", 1, :agreed(11_900))
  expect scores(challenge)[0] == 6000
}

test "a saved verdict stands, on a day that's counted by the rule for overlaps" {
  var challenge = week([walk(:watch, 0, 1439, 8000), walk(:phone, 480, 540, 6000)])
  for ruling in [Ruling.accepted, :agreed(13_666), :repaired(:recount(13_000))] {
    rule(edit challenge, "Ana", 1, ruling)
    expect diary_of(challenge, "Ana", "Red").days[0].is_settled()
    expect scores(challenge)[0] == 8000
  }
}

test "a saved repair that's above the day's count doesn't bring doubled minutes back" {
  entry = total(:hand, 1500)
  var challenge = week([walk(:watch, 0, 1439, 8000), walk(:phone, 480, 540, 6000), entry, entry])
  rule(edit challenge, "Ana", 1, :repaired(:recount(15_166)))
  expect scores(challenge)[0] == 11_000

  // The walker's own answer may still correct the typed steps upward.
  rule(edit challenge, "Ana", 1, :agreed(15_166))
  expect scores(challenge)[0] == 15_166
}

test "a day off scores nothing, whatever its verdict says" {
  var challenge = week([total(:hand, 60_000), on_day(2, total(:hand, 7000))])
  rule(edit challenge, "Ana", 1, each(Ruling.accepted, :asked, :agreed(70_000)))
  expect scores(with_days_off(challenge, [1])) == [0, 7000, 0, 0, 0, 0, 0]
}

test "a spread lapses while one of its silent days is off, and its total is kept" {
  var challenge = week([on_day(4, total(:phone, 30_002))])
  rule(edit challenge, "Ana", 4, :repaired(:spread(3)))
  marked = with_days_off(challenge, [each(2, 3)])
  expect scores(marked) == [0, 0, 0, 30_002, 0, 0, 0]
  expect diary_of(marked, "Ana", "Red").days[3].has_lapsed

  // These lie just beyond it.
  expect scores(with_days_off(challenge, [1, 5])) == [0, 10_000, 10_001, 10_001, 0, 0, 0]
}

test "a spread from a day off keeps its shares on the days that count" {
  var challenge = week([total(:phone, 500), on_day(4, total(:phone, 30_002))])
  rule(edit challenge, "Ana", 4, :repaired(:spread(3)))
  expect scores(with_days_off(challenge, [4])) == [500, 10_000, 10_001, 0, 0, 0, 0]
  expect scores(with_days_off(challenge, [3, 4])) == [500, 10_000, 0, 0, 0, 0, 0]
  expect scores(with_days_off(challenge, [2, 4])) == [500, 0, 10_001, 0, 0, 0, 0]

  // It still lapses if one of its days gets a record, even a day that's off.
  challenge.records.push(on_day(2, total(:watch, 9000)))
  expect scores(with_days_off(challenge, [2, 4])) == [500, 0, 0, 0, 0, 0, 0]
}
