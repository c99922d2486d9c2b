// A form for one record. It's read by the same rules as a row of a file.
import text_search
import widgets/combobox
import widgets/dialog
import widgets/toasts
import ../desk
import ../rules/preview
import ../rules/record { Source }
import ../rules/sheet { Row, Unreadable }
import ../words
import ./importing { describe_move }

pub view RecordDialog(on.close) {
  var row = Row { source: "hand" }
  var problem = ""

  fn submit() {
    add_row(@row) catch e {
      @problem = e.reason
      return
    }

    on.close()
  }

  <dialog.AlertDialog class="roomy" aria-label="Add a record" on.close={on.close()}>
    <form on.submit={submit()}>
      <h2>"Add a record"</h2>
      <div class="pair">
        <NameField label="Walker" text={edit @row.walker} known={desk.challenge.team_of.keys()}/>
        <NameField
          label="Team, if it's new to them"
          text={edit @row.team}
          known={desk.current.teams.map(team => team.name)}
        />
        <label>"Date" <input type="date" required value={edit @row.date}/></label>
        <label>"Steps" <input inputmode="numeric" required value={edit @row.steps}/></label>
        <label>"Start, if known" <input type="time" value={edit @row.start}/></label>
        <label>"End, if known" <input type="time" value={edit @row.end}/></label>
        <label>
          "Came from"
          <select value={edit @row.source}>
            for source in Source.all { <option value={source.name}>{source.label}</option> }
          </select>
        </label>
        <label>"Their note" <input value={edit @row.note}/></label>
      </div>
      if not @problem.is_empty() { <p class="alert danger" role="alert">{@problem}</p> }
      <footer>
        <button type="button" class="ghost" on.click={on.close()}>"Cancel"</button>
        <button class="primary">"Add it"</button>
      </footer>
    </form>
  </dialog.AlertDialog>
}

view NameField(label: Str, edit text: Text, known: [Text]) {
  <label>
    {label}
    <combobox.Combobox
      aria-label={label}
      text={@text}
      options={known.filter(name => text_search.contains(name, @text) and name != @text)}
      no_options=""
      on.input={@text = value}
      on.pick={@text = value}
    >
      view row(name) { {name} }
    </combobox.Combobox>
  </label>
}

fn add_row(row: Row) {
  entries = sheet.read_row(row)
  report = preview.report_on(desk.challenge, entries)
  if report.added == 0 and report.moves.is_empty() {
    fail Unreadable { reason: "That record is already here." }
  }

  if report.outside == entries.size {
    fail Unreadable { reason: "The challenge runs from {words.period(desk.challenge.period)}." }
  }

  desk.add(entries)
  uncounted = if report.on_days_off > 0 { "Steps on a day off aren't counted. " } else { "" }
  toasts.show("Saved. {uncounted}{report.moves.map(describe_move).join(" ")}", kind: :success)
}
