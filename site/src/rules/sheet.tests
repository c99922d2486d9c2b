import random
import ./counting
import ./fixtures { on_day, total, walk, with_heading }

fn sheet_of(lines: Str) -> Sheet { read_sheet(with_heading(lines)) }

fn records(sheet: Sheet) -> List<Record> { sheet.entries.map(entry => entry.record) }

test "phone, watch and typed rows are read" {
  sheet = sheet_of(
    "Ana,Red,2026-03-01,Fitbit,8:00,09:00:30,6000\n Ana ,,2026-03-01,manual,,,\"8,450\"\n,,,,,,\n"
  )
  expect records(sheet) == [walk(:watch, 480, 540, 6000), total(:hand, 8450)]
  expect sheet.entries.map(entry => entry.team) == ["Red", ""]
  expect sheet.problems.is_empty()
}

test "cells pasted from a spreadsheet are read, in any order" {
  expect records(read_sheet("Steps\tName\tDevice\tDate\r\n8,450\tAna\tphone\t2026-03-01"))
    == [total(:phone, 8450)]
}

test "a walk past midnight is cut in two, and keeps its total" {
  expect records(sheet_of("Ana,Red,2026-03-01,phone,23:40,00:10,3001"))
    == [walk(:phone, 1420, 1440, 2000), on_day(2, walk(:phone, 0, 10, 1001))]
  expect records(sheet_of("Ana,Red,2026-03-01,phone,23:40,00:00,9"))
    == [walk(:phone, 1420, 1440, 9)]
  expect records(sheet_of("Ana,Red,2026-03-01,phone,23:59,23:59,9"))
    == [walk(:phone, 1439, 1440, 9)]
}

test "each bad row is named, and the good ones are kept" {
  sheet = sheet_of("""
    ,Red,2026-03-01,phone,,,1
    Ana,Red,03/01/2026,phone,,,1
    Ana,Red,2026-03-01,dog,,,1
    Ana,Red,2026-03-01,phone,,,-5
    Ana,Red,2026-03-01,phone,,,8,450
    Ana,Red,2026-03-01,phone,09:00,,1
    Ana,Red,2026-03-01,phone,09:00,08:00,1
    Ana,Red,2026-03-01,phone,09:60,10:00,1
    Ana,Red,2026-03-01,phone,,,7
    """)
  expect records(sheet) == [total(:phone, 7)]
  expect sheet.problems == [
    "Line 2: The walker's name is missing.",
    "Line 3: “03/01/2026” isn't a date such as 2026-03-09.",
    "Line 4: “dog” isn't watch, phone or hand.",
    "Line 5: “-5” isn't a count from 0 to 9,999,999.",
    "Line 6: It has 8 cells for 7 columns. Check its commas.",
    "Line 7: Give both a start and an end, or neither.",
    "Line 8: It ends before it starts.",
    "Line 9: “09:60” isn't a time such as 17:30.",
  ]
}

expect read_sheet("walker,date,steps").problems
  == ["The first line has to name the columns, and “source” is missing."]

expect read_steps("8,5") is none and read_steps("8.450") is none and read_steps("") is none

test "no text makes the reader panic" (text: Text) {
  _ = read_sheet(text)
  _ = sheet_of(text)
}

test "any times that are read keep the row's total" (times: [u8; 4], steps: Steps) {
  start = "{times[0] % 25}:{times[1] % 60}"
  end = "{times[2] % 25}:{times[3] % 60}"
  sheet = sheet_of("Ana,Red,2026-03-01,phone,{start},{end},{steps}")
  expect sheet.problems.size == 1 or records(sheet).sum(record => Int(record.steps)) == steps
}

test "a column that isn't read is reported" {
  sheet = read_sheet(
    "walker,date,source,start_time,end_time,steps\nAna,2026-03-01,watch,08:00,09:00,3000"
  )
  expect records(sheet) == [total(:watch, 3000)]
  expect sheet.problems == [
    "The columns “start_time” and “end_time” aren't read. The ones that are: walker, team, date, "
      + "source, start, end, steps and note.",
  ]
}

test "a second column for the same thing is reported" {
  expect read_sheet(
    "Name,Walker,date,source,steps\nMorning walk,Ana,2026-03-01,watch,3000"
  ).problems == ["The column “Walker” isn't read, since “Name” is taken for the walker."]
}

// A heading, and two things that a cell under it might say.
const columns_tried: List<(Text, Text, Text)> = [
  ("Walker", "Ana", "Bo"),
  ("Person", "Cy", "Di"),
  ("Team", "Red", "Blue"),
  ("Team name", "Owls", "Larks"),
  ("Date", "2026-03-01", "2026-03-02"),
  ("Source", "watch", "phone"),
  ("Device", "hand", "phone"),
  ("From", "08:00", "08:10"),
  ("Began", "07:00", "07:10"),
  ("End time", "09:00", "09:10"),
  ("Steps", "3000", "4000"),
  ("Comment", "Park", "Gym"),
]

test "every column is either read or reported, and not both" (seed: u32, picks: [u8; 4]) {
  var columns = [0, 4, 5, 7, 9, 10].map(at => columns_tried[at]), rng = random.new(seed)
  for pick in picks {
    column = columns_tried[pick % 12]
    if not columns.has(column) { columns.push(column) }
  }

  rng.shuffle(edit columns)
  headings = columns.map(column => column.0).join(",")
  cells = columns.map(column => column.1)
  sheet = read_sheet("{headings}\n{cells.join(",")}")
  for at, column in columns {
    var changed = copy cells
    changed[at] = column.2
    is_read = read_sheet("{headings}\n{changed.join(",")}").entries != sheet.entries
    reported = sheet.problems.map(problem => problem.cut_text("n't read").0)
    expect is_read != reported.any(subject => subject.contains("“{column.0}”"))
  }
}

test "a walk inside a record from midnight to midnight earns once" {
  sheet =
    sheet_of("Ana,Red,2026-03-01,watch,00:00,00:00,8000\nAna,Red,2026-03-01,phone,08:00,09:00,6000")
  expect counting.counted_steps(records(sheet)) == 8000
}

test "seconds tell a day's first minute from the whole of it" {
  expect records(sheet_of("Ana,Red,2026-03-01,phone,00:00:10,00:00:40,9"))
    == [walk(:phone, 0, 1, 9)]
  expect records(sheet_of("Ana,Red,2026-03-01,phone,23:40,00:00:40,9"))
    == [walk(:phone, 1420, 1440, 9)]
}

test "an end at midnight is the end of the day, whatever the start and however it's written" {
  from = each(0..minutes_a_day)
  for end in ["24:00", "00:00", "0:00", "00:00:00"] {
    expect records(sheet_of("Ana,Red,2026-03-01,phone,{record.clock_text(from)},{end},900"))
      == [walk(:phone, from, minutes_a_day, 900)]
  }
}

test "a walk that two devices cut at 59 seconds earns once" {
  by_minute = List.filled_by(5, at => "Ana,Red,2026-03-01,phone,08:0{at}:00,08:0{at}:59,100")
  sheet = sheet_of("Ana,Red,2026-03-01,watch,08:00:00,08:04:59,500\n{by_minute.join("\n")}")
  expect counting.counted_steps(records(sheet)) == 500
}

test "rows that meet within a minute both count in full" {
  sheet = sheet_of("""
    Ana,Red,2026-03-01,phone,09:00:10,09:10:20,1000
    Ana,Red,2026-03-01,phone,09:10:20,09:20:30,1000
    """)
  expect counting.counted_steps(records(sheet)) == 2000
}

fn timed_row(start: Str, end: Str) -> Sheet {
  sheet_of("Ana,Red,2026-03-01,phone,{start},{end},900")
}

test "an end at 59 seconds is the next minute, after any start that isn't later" {
  for last in 0..minutes_a_day {
    (end, next) = ("{record.clock_text(last)}:59", record.clock_text(last + 1))

    // Five hours earlier may be the evening before.
    for earlier in [0, 1, last, 300] {
      start = record.clock_text((last - earlier).floor_mod(minutes_a_day))
      expect timed_row("{start}:00", end) == timed_row(start, next)
    }
  }
}

test "an end's seconds are dropped unless they're 59, and a start's always are" {
  second = each(0..60)
  expect records(timed_row("08:00:{second}", "08:59")) == [walk(:phone, 480, 539, 900)]
  expect records(timed_row("08:00", "08:59:{second}"))
    == [walk(:phone, 480, if second == 59 { 540 } else { 539 }, 900)]
}

test "59 seconds neither mends a row that ends before it starts, nor runs past 24:00" {
  expect timed_row("08:05:00", "08:04:59").problems == ["Line 2: It ends before it starts."]
  expect records(timed_row("23:00", "24:00:59")) == [walk(:phone, 1380, 1440, 900)]
}

table Separator | mark: Str {
  comma         | ","
  tab           | "\t"
  semicolon     | ";"
}

table LineEnd | mark: Str {
  unix        | "\n"
  windows     | "\r\n"
  old_mac     | "\r"
}

type NoteColumn = Int where 0 <= it <= 5
data Layout { separator: Separator, line_end: LineEnd, note_column: NoteColumn }

// A row's count is the line that it starts on, so each record says which row it came from.
fn Layout.cells(self, line: Int, note: Str) -> List<Text> {
  var cells: List<Text> = if line == 1 {
    ["walker", "team", "date", "source", "steps"]
  } else {
    ["Ana", @team(), "2026-03-01", "hand", "{line}"]
  }

  cells.insert(@note_column, note)
  cells
}

// A comma on every row could be taken for the separator.
fn Layout.team(self) -> Text {
  if @separator == :comma { "Red" } else { "Red, upstairs" }
}

fn Layout.text(self, lines: [List<Text>]) -> Text {
  lines.map(cells => cells.join(@separator.mark)).join(@line_end.mark)
}

type Piece = word | space | quote | separator | line_end
type Pieces = List<Piece> where it.size <= 4
type Note = blank | ditto | spaced_ditto | inches | with_quotes | quoted(Pieces)

// What the note says, and how it's written.
fn Layout.spell(self, note: Note) -> (Text, Text) {
  plain: Text = match note {
    :blank => ""
    :ditto => `"`
    :spaced_ditto => ` " `
    :inches => `snow 12"`
    :with_quotes => `the "long" way`
    :quoted(pieces) => pieces
      .map(piece => match piece {
        :word => "park"
        :space => " "
        :quote => `"`
        :separator => @separator.mark
        :line_end => @line_end.mark
      })
      .join("")
  }

  (plain.trim(), if note is :quoted(_) { `"` + plain.replace(`"`, `""`) + `"` } else { plain })
}

test "whatever its neighbors' notes, each row is read with its own" (
  layout: Layout,
  notes: [Note; 5],
) {
  var lines: List<List<Text>> = [layout.cells(1, "note")], expected = Sheet {}, line = 2
  for note in notes {
    (meant, written) = layout.spell(note)
    lines.push(layout.cells(line, written))
    record = Record { ..total(:hand, line), note: meant }
    expected.entries.push(Entry { record, team: layout.team() })
    breaks = if note is :quoted(pieces) { pieces.count(piece => piece == :line_end) } else { 0 }
    if breaks > 0 {
      expected.long_rows.push(Lines { first: line, last: line + breaks })
    }

    line += breaks + 1
  }

  expect read_sheet(layout.text(lines)) == expected
}

type Stray = alone | before | after
type Place = Int where 0 <= it <= 5

test "wherever quotes stray, each row is either read or named" (
  layout: Layout,
  strays: [(Place, Place, Stray); 2],
  in_one_column: Bool,
) {
  var lines = List.filled_by(7, at => layout.cells(at + 1, "note"))
  for (row, column, stray) in strays {
    edit cell = lines[row + 1][if in_one_column { strays[0].1 } else { column }]
    cell = match stray {
      :alone => `"`
      :before => `"` + cell
      :after => cell + `"`
    }
  }

  sheet = read_sheet(layout.text(lines))
  for line in 2..=7 {
    expect records(sheet).any(record => record.steps == line)
      or sheet.long_rows.any(joined => joined.first <= line <= joined.last)
      or sheet.problems.any(
        problem => problem.starts_with("Line {line}:")
          or problem.ends_with("every row is left out.")
      )
  }
}

fn noted(first: Str, next_row: Str) -> Sheet {
  read_sheet("\u{feff}walker,date,source,steps,note\nAna,2026-03-01,hand,1,{first}\n{next_row}")
}

test "a row that can't be read is named, even between ditto marks" {
  sheet = noted(`"`, each(`Ana,3 March,hand,2,"`, `Ana,2026-03-01,hand,2,wet, "very"`))
  expect records(sheet) == [Record { ..total(:hand, 1), note: `"` }]
  expect sheet.problems is [problem] and problem.starts_with("Line 3:")
}

test "a quoted note that starts with a line break is read whole, however many commas it has" {
  sheet = noted(`"`, `park, shop, school, gym, pool, home"`)
  expect records(sheet)
    == [Record { ..total(:hand, 1), note: "park, shop, school, gym, pool, home" }]
  expect sheet.long_rows == [Lines { first: 2, last: 3 }]
}
