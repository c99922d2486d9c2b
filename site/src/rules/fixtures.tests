// Short ways to write records and challenges in tests. A record is Ana's, on March 1, until it's
// moved.
import time { Date }
import ./adding
import ./challenge { Challenge, Period, Ruling, Verdict }
import ./record { Minute, Record, Source, Span, Steps }
import ./sheet { Entry }

pub fn march(day: Int) -> Date { Date.of(2026, 3, day) else panic("March has no such day") }

pub fn total(source: Source, steps: Steps) -> Record {
  Record { walker: "Ana", date: march(1), source, steps }
}

pub fn walk(source: Source, from: Minute, to: Minute, steps: Steps) -> Record {
  Record { ..total(source, steps), span: Span { from, to } }
}

pub fn on_day(day: Int, record: Record) -> Record { Record { ..record, date: march(day) } }

pub fn entry(walker: Str, team: Str, record: Record) -> Entry {
  Entry { record: Record { ..record, walker }, team }
}

// A challenge for the first week of March, in which Ana walks for Red.
pub fn week(records: [Record]) -> Challenge {
  var challenge = Challenge {
    name: "Test",
    period: Period { first: march(1), last: march(7) },
    records,
  }

  challenge.team_of["Ana"] = "Red"
  challenge
}

pub fn rule(edit challenge: Challenge, walker: Str, day: Int, ruling: Ruling) {
  date = march(day)
  evidence = challenge.records.filter(record => record.walker == walker and record.date == date)
  challenge.decide(Verdict { walker, date, evidence, ruling })
}

pub fn with_heading(rows: Str) -> Text { "walker,team,date,source,start,end,steps\n{rows}" }

pub fn entries_in(rows: Str) -> List<Entry> { sheet.read_sheet(with_heading(rows)).entries }

// A challenge from March 2 that has just these rows.
pub fn from_rows(rows: Str, last_day: Int) -> Challenge {
  var office = Challenge {
    name: "Office",
    period: Period { first: march(2), last: march(last_day) },
  }

  _ = adding.add(edit office, entries_in(rows))
  office
}

// This counts 10,125, and going by the watch makes it 7,500.
pub fn anas_overlap(day: Int) -> Text {
  """
    Ana,Red,{march(day)},watch,08:00,09:00,3000
    Ana,Red,{march(day)},watch,09:00,10:00,4500
    Ana,Red,{march(day)},phone,08:30,09:45,7500
    """
}

// Ana and Bo each carry two devices from March 2 to 6. His days count 9,000, and have no repair.
pub fn two_device_week() -> Text {
  [2, 3, 4, 5, 6]
    .map(day => """
      {anas_overlap(day)}
      Bo,Blue,{march(day)},watch,,,9000
      Bo,Blue,{march(day)},phone,,,8000
      """)
    .join("\n")
}

pub fn with_days_off(challenge: Challenge, days: [Int]) -> Challenge {
  Challenge { ..challenge, days_off: days.map(march) }
}
