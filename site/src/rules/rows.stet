// Goes through the rows of a CSV file, and keeps count of the lines that they're on.
import csv

pub data Lines { key first: Int, last: Int }

pub type Rows {
  reader: csv.Reader,
  // The line that the current row starts on.
  pub readonly line: Int = 0,
  // Those so far that run over several lines.
  pub readonly long_rows: List<Lines> = [],
  // An old Mac ends its lines with lone returns, which the reader doesn't count within quotes.
  uncounted_lines: Int = 0,
}

pub fn Rows.new(text: Str, separator: csv.Separator) -> Rows {
  Rows { reader: csv.reader(text, separator) }
}

pub fn Rows.cells(self) -> [Text] { @reader.row }

// Returns false at the end of the file.
pub fn Rows.next(edit self) -> Bool {
  if not @reader.next() { return false }
  (line_feeds, lone_returns) = line_breaks_in(@reader.row)
  @line = @reader.line + @uncounted_lines
  @uncounted_lines += lone_returns
  last = @line + line_feeds + lone_returns
  if last > @line { @long_rows.push(Lines { first: @line, last }) }
  true
}

fn line_breaks_in(cells: [Text]) -> (Int, Int) {
  text = cells.join(",").replace("\r\n", "\n")
  (text.bytes.count(c => c == '\n'), text.bytes.count(c => c == '\r'))
}
