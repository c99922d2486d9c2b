// Short ways to write records in tests. They're all Ana's, on March 1, until they're moved.
import time { Date }
import ./record { Minute, Record, Source, Span, Steps }

pub fn march(day: Int) -> Date { Date.of(2026, 3, day) else panic("March has no such day") }

pub fn total(source: Source, steps: Steps) -> Record {
  Record { walker: "Ana", date: march(1), source, steps }
}

pub fn walk(source: Source, from: Minute, to: Minute, steps: Steps) -> Record {
  Record { ..total(source, steps), span: Span { from, to } }
}

pub fn on_day(day: Int, record: Record) -> Record { Record { ..record, date: march(day) } }
