// Reads records from a spreadsheet's rows. A row that can't be read is reported, and never guessed
// at.
import csv
import time { Date }
import unicode
import ./headings { Headings, read_headings }
import ./quote_marks
import ./record { Record, Source, Span, Steps, minutes_a_day }
import ./rows { Lines, Rows }

// One row as it was written, in a file or in the form.
pub data Row {
  walker: Text = "",
  team: Text = "",
  date: Text = "",
  source: Text = "",
  start: Text = "",
  end: Text = "",
  steps: Text = "",
  note: Text = "",
}

// `team` is blank if the row didn't name one.
pub data Entry { record: Record, team: Text }
pub data Unreadable { reason: Text }

// `long_rows` are the rows that run over several lines, where a stray quote may have joined them.
pub data Sheet { entries: List<Entry> = [], problems: List<Text> = [], long_rows: List<Lines> = [] }

// Past this, an end before its start is likelier to be two swapped times than a night's walking.
const longest_night_walk = 6 * 60

pub fn read_sheet(text: Str) -> Sheet {
  if text.is_blank() { return Sheet {} }
  read_csv(text) catch e {
    Sheet {
      problems: ["Line {e.line}: {e.kind.message()}. Until that's mended, every row is left out."],
    }
  }
}

// This fails if the text isn't CSV, even once its notes are quoted.
fn read_csv(text: Str) -> Sheet {
  headings = read_headings(text) else return Sheet {}
  if headings.missing_column() is some(missing) {
    return Sheet {
      problems: ["The first line has to name the columns, and “{missing}” is missing."],
    }
  }

  quoted = quote_marks.quote_notes(text, headings.separator, headings.columns)
  read_rows(csv.repair(quoted, headings.separator), headings)
}

fn read_rows(text: Str, headings: Headings) -> Sheet {
  var sheet = Sheet { problems: headings.unread_columns() }, rows = Rows(text, headings.separator)

  // The first row is the headings.
  _ = rows.next()
  while rows.next() {
    if rows.cells().all(cell => cell.is_blank()) { continue }
    entries = read_row(row_from(headings.columns, rows.cells())) catch e {
      sheet.problems.push("Line {rows.line}: {e.reason}")
      continue
    }

    sheet.entries.append(entries)
  }

  Sheet { ..sheet, long_rows: rows.long_rows }
}

fn row_from(columns: [Text], cells: [Text]) -> Row {
  if cells.size != columns.size {
    fail Unreadable {
      reason: "It has {cells.size} cells for {columns.size} columns. Check its commas.",
    }
  }

  Row {
    walker: cell(columns, cells, "walker"),
    team: cell(columns, cells, "team"),
    date: cell(columns, cells, "date"),
    source: cell(columns, cells, "source"),
    start: cell(columns, cells, "start"),
    end: cell(columns, cells, "end"),
    steps: cell(columns, cells, "steps"),
    note: cell(columns, cells, "note"),
  }
}

fn cell(columns: [Text], cells: [Text], name: Str) -> Text {
  at = columns.find_where(column => column == name) else return ""
  csv.unescape_formula(cells[at])
}

// A row that runs past midnight gives an entry for each day.
pub fn read_row(row: Row) -> List<Entry> {
  walker = unicode.trim(row.walker)
  if walker.is_empty() { fail Unreadable { reason: "The walker's name is missing." } }
  date = Date.parse(row.date.trim()) else fail is_not(row.date, "a date such as 2026-03-09")
  source = source_named(row.source.trim().lower_ascii())
    else fail is_not(row.source, "watch, phone or hand")
  steps = read_steps(row.steps) else fail is_not(row.steps, "a count from 0 to 9,999,999")
  record = Record { walker, date, source, steps, note: unicode.trim(row.note) }
  with_times(record, row.start.trim(), row.end.trim())
    .map(part => Entry { record: part, team: unicode.trim(row.team) })
}

fn is_not(text: Str, expected: Str) -> Unreadable {
  Unreadable { reason: "“{text.trim().first_bytes(40)}” isn't {expected}." }
}

fn source_named(word: Str) -> Source? {
  match word {
    "watch" | "apple watch" | "fitbit" | "garmin" | "tracker" => :watch
    "phone" | "iphone" | "android" => :phone
    "hand" | "by hand" | "manual" | "typed" => :hand
    else => none
  }
}

// Commas may only separate thousands, so that 8,5 isn't taken for 85.
pub fn read_steps(text: Str) -> Steps? {
  count = try text.trim().replace(",", "").parse_digits(10)
  if text.has(',') and count.with_commas() != text.trim() { return none }
  Steps.of(count)
}

fn with_times(record: Record, start: Str, end: Str) -> List<Record> {
  if start.is_empty() and end.is_empty() { return [record] }
  if start.is_empty() or end.is_empty() {
    fail Unreadable { reason: "Give both a start and an end, or neither." }
  }

  from = read_time(start) else fail is_not(start, "a time such as 17:30")
  end_minute = read_end(end) else fail is_not(end, "a time such as 17:30")
  if from == minutes_a_day { fail is_not(start, "a time that a walk can start") }

  // An end at 59 seconds includes its minute. The day has none after 24:00.
  to = if is_last_second(end) and end_minute < minutes_a_day { end_minute + 1 } else { end_minute }

  // A record that starts and ends in the same minute gets that minute.
  if from <= end_minute {
    return [Record { ..record, span: Span { from, to: max(to, from + 1) } }]
  }

  cut_at_midnight(record, from, to)
}

fn cut_at_midnight(record: Record, from: Int, to: Int) -> List<Record> {
  evening = Span { from, to: minutes_a_day }
  if to == 0 { return [Record { ..record, span: evening }] }
  minutes = evening.minutes() + to
  if minutes > longest_night_walk { fail Unreadable { reason: "It ends before it starts." } }
  next_day = record.date.plus_days(1) else fail Unreadable { reason: "It runs off the calendar." }
  steps = record.steps * evening.minutes() / minutes
  [
    Record { ..record, steps, span: evening },
    Record { ..record, date: next_day, steps: record.steps - steps, span: Span { from: 0, to } },
  ]
}

// An end of 00:00 is the end of the day. One of 00:00:40 is still in its first minute.
fn read_end(text: Str) -> Int? {
  minute = try read_time(text)
  if text.bytes.all(c => c is '0' | ':') { minutes_a_day } else { minute }
}

fn is_last_second(time: Str) -> Bool { time.split(':').list() is [_, _, "59"] }

// Reads 7:05 or 07:05:30 as minutes since midnight. Seconds are dropped.
fn read_time(text: Str) -> Int? {
  var parts = List<Int>()
  for part in text.split(':') {
    if part.size > 2 { return none }
    parts.push(try part.parse_digits(10))
  }

  if parts.size is not 2..=3 or parts[1..].any(part => part > 59) { return none }
  minute = parts[0] * 60 + parts[1]
  if minute > minutes_a_day { none } else { minute }
}
