// Reads a sheet's first row, which says what its columns are.
import csv
import ../words

const known_columns: List<Text> = [
  "walker", "team", "date", "source", "start", "end", "steps", "note",
]

const required_columns: List<Text> = ["walker", "date", "source", "steps"]

// `columns` has each heading as this page names it, such as "walker" for "Name".
pub data Headings { separator: csv.Separator, written: List<Text>, columns: List<Text> }

// Ditto marks can mislead a guess at the separator from the rows, so the headings have the last
// word. This is none if the text has no rows.
pub fn read_headings(text: Str) -> Headings? {
  guess = csv.guess_separator(text)
  candidates: List<csv.Separator> = [guess, '\t', ';', ',', '|']
  for separator in candidates {
    found = first_row(text, separator) catch _ { continue }
    if found is some(headings) and headings.missing_column() is none { return headings }
  }

  first_row(text, guess)
}

fn first_row(text: Str, separator: csv.Separator) -> Headings? {
  repaired = csv.repair(text, separator)
  var reader = csv.reader(repaired, separator)
  if not reader.next() { return none }
  Headings {
    separator,
    written: reader.row,
    columns: reader.row.map(heading => column_name(heading)),
  }
}

pub fn Headings.missing_column(self) -> Text? {
  required_columns.first_where(name => not @columns.has(name))
}

fn column_name(heading: Str) -> Text {
  name = heading.trim().lower_ascii()
  match name {
    "name" | "person" => "walker"
    "device" => "source"
    "from" | "start time" => "start"
    "to" | "end time" => "end"
    "notes" | "comment" => "note"
    else => name
  }
}

// A walk whose times aren't read becomes a total for its day, so the organizer has to be told.
pub fn Headings.unread_columns(self) -> List<Text> {
  var problems = List<Text>(), unknown = List<Text>(), taken = Map<Text, Text>()
  for heading in @written {
    if heading.is_blank() { continue }
    (name, quoted) = (column_name(heading), "“{heading.trim().first_bytes(40)}”")
    if not known_columns.has(name) {
      unknown.push(quoted)
    } else if taken.get(name) is some(first) {
      problems.push("The column {quoted} isn't read, since {first} is taken for the {name}.")
    } else {
      taken[name] = quoted
    }
  }

  if unknown.is_empty() { return problems }
  subject = if unknown is [only] {
    "column {only} isn't"
  } else {
    "columns {words.list(unknown)} aren't"
  }

  problems + ["The {subject} read. The ones that are: {words.list(known_columns)}."]
}
