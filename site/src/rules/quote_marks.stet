// People put quote marks in their notes, which CSV would take for the ends of a cell.
import csv { Separator }
import time { Date }

// Quotes each note that's just a quote mark, or has one after its start, so that it's read as plain
// text. Every other cell stays as it was written, and so do the lines.
pub fn quote_notes(file: Str, separator: Separator, columns: [Text]) -> Text {
  require columns.size > 0

  if not file.has('"') { return file }
  text = (file.strip_prefix("\u{feff}") else file).bytes
  var mended = List<u8>(), from = 0, column = 0
  while from < text.size {
    // Any extra cells may be the rest of the last one.
    is_note = columns[min(column, columns.size - 1)] == "note"
    is_quoted =
      text[from] == '"' and not (is_note and is_ditto(text, from, separator, columns.size))
    last_mark = if is_quoted { closing_mark(text, from) else text.size } else { from }
    to = cell_end(text, last_mark, separator)
    cell = text[from..to]
    if is_note and not is_quoted and cell.has('"') {
      mended.extend(concat([`"`, cell.replace(`"`, `""`), `"`]))
    } else {
      mended.extend(cell)
    }

    if to == text.size { break }
    mended.push(text[to])
    (from, column) = (to + 1, if text[to] == separator { column + 1 } else { 0 })
  }

  mended.utf8() else panic("it was only cut at ASCII marks")
}

// A mark that stands alone may also open a quoted note that starts with a line break or a
// separator. It's taken for that if the note closes properly, and has no row inside it.
fn is_ditto(text: [u8], mark: Size, separator: Separator, column_count: Int) -> Bool {
  if not text[mark + 1..cell_end(text, mark, separator)].trim().is_empty() { return false }
  closing = closing_mark(text, mark) else return true
  if cell_end(text, closing, separator) > closing + 1 { return true }
  holds_a_row(text[mark + 1..closing], separator, column_count)
}

// From one row's note to the next there's a line break and all of a row's other cells. Prose could
// have as many commas, but is unlikely to have a bare date too, or to end where a note would start.
fn holds_a_row(inside: [u8], separator: Separator, column_count: Int) -> Bool {
  if not inside.any(is_line_break) or inside.count(c => c == separator) < column_count - 1 {
    return false
  }

  cells = inside.map(c => if is_line_break(c) { u8(separator) } else { c }).utf8_lossy()
  cells.bytes.last() == u8(separator)
    or cells.split(separator).list().any(cell => Date.parse(cell.trim()) is not none)
}

// Within quotes, a doubled mark stands for one.
fn closing_mark(text: [u8], opening: Size) -> Size? {
  var at = opening + 1
  loop {
    at += try text[at..].find('"')
    if not text[at..].starts_with(`""`) { return at }
    at += 2
  }
}

fn cell_end(text: [u8], from: Size, separator: Separator) -> Size {
  from + (text[from..].find_where(c => c == separator or is_line_break(c)) else text.size - from)
}

fn is_line_break(c: u8) -> Bool { c is '\n' | '\r' }
