// The records just as they were sent in.
import fields
import icons { Icon }
import json
import locale
import time { Date }
import extra/data_table { DataTable, column }
import widgets/toasts
import ../desk
import ../rules/record { Record, clock_text }
import ./record_form { RecordDialog }

pub data Row {
  id: Text,
  at: Size,
  walker: Text,
  date: Date,
  source: Text,
  times: Text,
  steps: Int,
  note: Text,
}

pub Row is fields.Fields

pub view RecordsScreen() {
  var is_adding = false
  live rows = rows_of(desk.challenge.records)
  live columns = [
    column("walker", "Walker", filter: true),
    column("date", "Date"),
    column("source", "Source", filter: true),
    column("times", "Times"),
    column("steps", "Steps"),
    column("note", "Note", cell_class: "wrap"),
    data_table.actions_column("Remove"),
  ]

  live table = data_table.table(@rows, row => row.id, @columns, default_sort: "-date,walker")

  <section class="sheet">
    <h2>"The records as they came in"</h2>
    <DataTable table={@table} label="All records">
      view cell(row, field) {
        match field {
          "actions" => <RemoveButton row={row}/>
          "date" => "{locale.date(row.date)}"
          "steps" => "{row.steps.with_commas()}"
          else => "{@table.cell_text(row, field)}"
        }
      }
      view buttons() {
        <button on.click={@is_adding = true}><Icon name={icons.plus}/>"Add a record"</button>
      }
    </DataTable>
    if @is_adding { <RecordDialog on.close={@is_adding = false}/> }
  </section>
}

view RemoveButton(row: Row) {
  what = "{row.walker}'s {row.steps.with_commas()} steps on {row.date}"
  record = desk.challenge.records.get(row.at) else return

  <button
    class="ghost icon small"
    aria-label="Remove {what}"
    on.click={
      toasts.show("Removed {what}. Undo brings them back.")
      desk.remove(record)
    }
  >
    <Icon name={icons.trash_2}/>
  </button>
}

// A row's id goes when its record does, so that a second press can't land on another record. Equal
// records are numbered, as in "1 of 3", so removing one of them renames the rest.
fn rows_of(records: [Record]) -> List<Row> {
  var places = Map<Record, List<Size>>()
  for at, record in records { places.get_or_insert(record, []).push(at) }

  var rows = List<Row>()
  for record, copies in places {
    for nth, at in copies {
      rows.push(row_of(record, "{json.encode(record)} {nth + 1} of {copies.size}", at))
    }
  }

  rows
}

fn row_of(record: Record, id: Text, at: Size) -> Row {
  Row {
    id,
    at,
    walker: record.walker,
    date: record.date,
    source: record.source.label,
    times: record.span.map(span => "{clock_text(span.from)} to {clock_text(span.to)}")
      else "All day",
    steps: record.steps,
    note: record.note,
  }
}
