import ./fixtures { entry, march, on_day, total, walk, week, with_days_off }
import ./record { Source }

test "a row that the file repeats is new, though its first copy is already there" {
  challenge = week([total(:hand, 7000)])
  repeated = entry("Ana", "Red", total(:hand, 7000))
  expect report_on(challenge, [repeated, repeated]) == Report { added: 1, already_there: 1 }
}

test "a record is skipped only if it differs in nothing but its note or its name's spelling" {
  there = walk(:phone, 480, 540, 6000)
  others = [
    entry("Bo", "Red", there),
    entry("Ana", "Red", on_day(2, there)),
    entry("Ana", "Red", walk(:watch, 480, 540, 6000)),
    entry("Ana", "Red", walk(:phone, 480, 541, 6000)),
    entry("Ana", "Red", walk(:phone, 480, 540, 6001)),
    entry("Ana", "Red", total(:phone, 6000)),
  ]

  expect report_on(week([there]), others) == Report { added: 6 }
  expect report_on(week([there]), [entry("ANA", "", Record { ..there, note: "Park" })])
    == Report { already_there: 1 }
}

test "names match whatever their case, and a move is reported" {
  var challenge = week([total(:hand, 7000)])
  entries = [
    entry("Bo", "RED", total(:hand, 1)),
    entry("ANA", "Blue", total(:hand, 2)),
    entry("bo", "", total(:hand, 3)),
    entry("Cy", "", on_day(8, total(:hand, 4))),
  ]

  expect report_on(challenge, entries) == Report {
    added: 4,
    outside: 1,
    moves: [Move { walker: "Ana", from: "Red", to: "Blue" }],
    newly_teamless: ["Cy"],
    corrections: [
      Correction {
        slot: Slot { walker: "Ana", date: march(1), span: none },
        new: [2],
        saved: [7000],
      },
    ],
  }

  _ = adding.add(edit challenge, entries)
  expect challenge.team_of.map((walker, team) => "{walker} {team}")
    == ["Ana Blue", "Bo Red", "Cy No team"]
}

test "only those who end up on No team, and weren't on it, are reported" {
  var challenge = week([total(:hand, 7000)])
  challenge.team_of["Bo"] = each("No team", "NO TEAM")
  rows: List<(Str, Str)> = [("Bo", ""), ("Cy", ""), ("Di", ""), ("Di", "Red"), ("Ana", "no team")]
  entries = rows.map(((walker, team)) => entry(walker, team, total(:hand, 1)))
  expect report_on(challenge, entries).newly_teamless == ["Ana", "Cy"]
}

test "only new records are reported to fall on days off" {
  challenge = with_days_off(week([total(:hand, 7000)]), [1, 2])
  entries = [1, 2, 3, 8].map(day => entry("Ana", "Red", on_day(day, total(:hand, 7000))))
  expect report_on(challenge, entries)
    == Report { added: 3, already_there: 1, outside: 1, on_days_off: 1 }
}

// There are so few of each that drawn rows often meet.
type Few = Int where 0 <= it <= 2
data Drawn { is_bos: Bool, is_later: Bool, is_typed: Bool, times: Few, steps: Few }
type Fate = kept | dropped | recounted(steps: Few) | rewritten(Drawn)

fn Drawn.record(self) -> Record {
  source: Source = if @is_typed { :hand } else { :watch }
  record = if @times == 0 { total(source, @steps) } else { walk(source, 0, @times, @steps) }
  Record {
    ..on_day(if @is_later { 2 } else { 1 }, record),
    walker: if @is_bos { "Bo" } else { "Ana" },
  }
}

// Those of `these` that are left once each of `those` has been paired off with an equal one.
fn besides(take these: List<Record>, those: [Record]) -> List<Record> {
  for record in those {
    if these.find(record) is some(at) { _ = these.remove(at) }
  }

  these
}

fn typed_in(slot: Slot, records: [Record]) -> List<Steps> {
  records
    .filter(record => record.source == :hand and record.walker == slot.walker)
    .filter(record => record.date == slot.date and record.span == slot.span)
    .map(record => record.steps)
    .sorted()
}

test "however a sheet is edited, each new typed row that may replace a saved one is warned of" (
  rows: [(Drawn, Fate); 5],
  more: [Drawn; 2],
) {
  saved = rows.map(row => row.0.record())
  var file = more.map(row => row.record())
  for (row, fate) in rows {
    match fate {
      :kept => file.push(row.record())
      :dropped => {}
      :recounted(steps) => file.push(Record { ..row.record(), steps })
      :rewritten(other) => file.push(other.record())
    }
  }

  // Neither a note nor the spelling of a name makes a row another walk.
  var challenge = week(saved.map(record => Record { ..record, note: "Park" }))
  challenge.team_of["Bo"] = "Blue"
  entries = file.map(record => entry(record.walker.upper_ascii(), "", record))
  warned = report_on(challenge, entries).corrections
  for record in file {
    slot = Slot { walker: record.walker, date: record.date, span: record.span }
    (new, lacking) = (typed_in(slot, besides(file, saved)), typed_in(slot, besides(saved, file)))
    expect warned
        .filter(correction => correction.slot == slot)
        .map(correction => (correction.new.sorted(), correction.saved.sorted()))
      == if new.is_empty() or lacking.is_empty() { [] } else { [(new, lacking)] }
  }

  expect warned.all(correction => not typed_in(correction.slot, file).is_empty())
}
