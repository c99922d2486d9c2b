// Reads a file or pasted cells, and says what adding them would do before it's done.
import icons { Icon }
import uploads
import widgets/dialog
import widgets/toasts
import ../desk
import ../rules/case { Case }
import ../rules/impact
import ../rules/preview { Correction, Move, Report }
import ../rules/record { Steps, clock_text }
import ../rules/removing
import ../rules/roster
import ../rules/rows { Lines }
import ../rules/sheet
import ../words

const example = """
  walker,team,date,source,start,end,steps,note
  Ana,Red,2026-03-09,watch,08:10,08:50,4200,
  Bo,Blue,2026-03-09,hand,,,9100,Pedometer
  """

const problems_shown = 20

pub view ImportDialog(on.close) {
  var text = ""
  var file_name: Text? = none
  var file_problem = ""
  var replaces_sample = true
  live found = sheet.read_sheet(@text)
  live is_replacing =
    desk.challenge.is_sample and @replaces_sample and not @found.entries.is_empty()
  live kept = if @is_replacing {
    removing.without_sample(desk.challenge, @found.entries)
  } else {
    desk.challenge
  }

  live report = preview.report_on(@kept, @found.entries)
  live settled = impact.settled_by_import(
    if @is_replacing { :replace_sample(@found.entries) } else { :add(@found.entries) },
    desk.challenge,
    desk.current,
  )

  live changes_nothing = @report.added == 0 and @report.moves.is_empty() and not @is_replacing

  action open(files: List<File>) {
    restart if running

    [file] = files else {
      @file_problem = "Add one file at a time."
      return
    }

    @text = await Files.read_text(file) else {
      @file_problem = "That file couldn't be read. Save it as CSV (UTF-8), or paste its cells."
      return
    }

    (@file_name, @file_problem) = (Files.name(file), "")
  }

  fn submit() {
    toasts.show("Added {@report.added.with_noun("record", "records")}.", kind: :success)
    if @is_replacing { desk.replace_sample(@found.entries) } else { desk.add(@found.entries) }
    on.close()
  }

  <dialog.AlertDialog class="roomy" aria-label="Import" on.close={on.close()}>
    <form on.submit={submit()}>
      <h2>"Import records"</h2>
      <p>
        "Each row needs a " <b>"walker"</b> ", a " <b>"date"</b> ", its " <b>"steps"</b> " and a "
        <b>"source"</b> ": watch, phone or hand. Team, start, end and note are optional. "
        "Nothing leaves this browser."
      </p>
      <uploads.DropZone class="drop" on.files={open(value)}>
        <uploads.FileButton accept=".csv,.tsv,.txt" multiple={false} on.files={open(value)}>
          <Icon name={icons.file_up}/>"Choose a CSV file"
        </uploads.FileButton>
        <span class="muted">{@file_name else "or drop one here"}</span>
      </uploads.DropZone>
      if @file_name is none {
        <label>
          "Or paste cells" <textarea rows="5" placeholder={example} value={edit @text}></textarea>
        </label>
      }
      if not @file_problem.is_empty() { <p class="alert danger" role="alert">{@file_problem}</p> }
      if not @text.is_blank() {
        <Preview
          report={@report}
          settled={@settled}
          problems={@found.problems}
          long_rows={@found.long_rows}
        />
      }
      if desk.challenge.is_sample {
        <label>
          <input type="checkbox" checked={edit @replaces_sample}/>"Replace the sample challenge"
        </label>
        if @is_replacing and not @kept.records.is_empty() {
          <p class="muted">
            "This keeps the {@kept.records.size.with_noun("record", "records")} that you added."
          </p>
        }
        if @is_replacing and desk.challenge.standing_rulings.any(given => given.walker is none) {
          <p class="muted">"What you ruled for everyone goes with the sample."</p>
        }
        if @kept.days_off != desk.challenge.days_off {
          <p class="muted">"The days off go with the sample's dates."</p>
        }
      }
      <footer>
        <button type="button" class="ghost" on.click={on.close()}>"Cancel"</button>
        <button class="primary" disabled={@changes_nothing}>"Add them"</button>
      </footer>
    </form>
  </dialog.AlertDialog>
}

view Preview(report: Report, settled: List<Case>?, problems: [Text], long_rows: [Lines]) {
  <ul class="preview" aria-live="polite">
    <li><b>"{report.added.with_noun("new record", "new records")}."</b></li>
    if report.already_there > 0 {
      <li>"{report.already_there} already here, and not added again."</li>
    }
    for correction in report.corrections {
      <li class="danger">{describe_correction(correction)}</li>
    }
    if report.outside > 0 {
      <li>"{report.outside} outside the challenge's dates, kept but not counted."</li>
    }
    if report.on_days_off > 0 {
      <li>
        "{report.on_days_off.with_noun("new record falls", "new records fall")} on a day off, kept "
        "but not counted."
      </li>
    }
    if settled is some(days) { <li>{describe_settled(days)}</li> }
    for move in report.moves { <li>{describe_move(move)}</li> }
    if not report.newly_teamless.is_empty() {
      <li class="danger">
        "{words.list(report.newly_teamless)} would be on “{roster.no_team}”, which races like any "
        "other team."
      </li>
    }
    for name in report.namesakes {
      <li class="danger">
        "{name.walker} has rows for {words.list(name.teams)}, and they'll all count for "
        "{name.counts_for}. If that's more than one person, give them different names."
      </li>
    }
    for problem in problems[..min(problems.size, problems_shown)] {
      <li class="danger">"Left out. {problem}"</li>
    }
    if problems.size > problems_shown {
      <li class="danger">"{problems.size - problems_shown} more left out."</li>
    }
    for lines in long_rows {
      <li class="danger">"Lines {lines.first} to {lines.last} were read as one row."</li>
    }
  </ul>
}

pub fn describe_move(move: Move) -> Text { "{move.walker} moves from {move.from} to {move.to}." }

fn describe_correction(correction: Correction) -> Text {
  slot = correction.slot
  times = slot.span.map(span => " from {clock_text(span.from)} to {clock_text(span.to)}") else ""
  all = if correction.new.size + correction.saved.size == 2 { "Both" } else { "All of them" }
  "{slot.walker}'s typed {counts(correction.new)} on {words.short_date(slot.date)}{times} may be a "
    + "correction of the saved {counts(correction.saved)}, which this file lacks. {all} will count "
    + "unless you remove the old {if correction.saved.size == 1 { "one" } else { "ones" }} under Records."
}

fn counts(all: [Steps]) -> Text { words.list(all.map(steps => steps.with_commas())) }

fn describe_settled(days: [Case]) -> Text {
  if days.is_empty() { return "The standing rulings would settle no more days." }
  "The standing rulings would settle {days.size.with_noun("more day", "more days")}, and "
    + "{words.change_steps(impact.change_on(days))} there."
}
