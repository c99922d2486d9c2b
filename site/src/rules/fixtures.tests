// Short ways to write records in tests. They're all Ana's, on March 1, until they're moved.
import time { Date }
import ./challenge { Challenge, Period, Ruling, Verdict }
import ./record { Minute, Record, Source, Span, Steps }

pub fn march(day: Int) -> Date { Date.of(2026, 3, day) else panic("March has no such day") }

pub fn total(source: Source, steps: Steps) -> Record {
  Record { walker: "Ana", date: march(1), source, steps }
}

pub fn walk(source: Source, from: Minute, to: Minute, steps: Steps) -> Record {
  Record { ..total(source, steps), span: Span { from, to } }
}

pub fn on_day(day: Int, record: Record) -> Record { Record { ..record, date: march(day) } }

// A challenge for the first week of March, in which Ana walks for Red.
pub fn week(records: [Record]) -> Challenge {
  var challenge = Challenge {
    name: "Test",
    period: Period { first: march(1), last: march(7) },
    records,
  }

  challenge.team_of["Ana"] = "Red"
  challenge
}

pub fn rule(edit challenge: Challenge, walker: Str, day: Int, ruling: Ruling) {
  date = march(day)
  evidence = challenge.records.filter(record => record.walker == walker and record.date == date)
  challenge.decide(Verdict { walker, date, evidence, ruling })
}
