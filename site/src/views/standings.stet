// Every walker's score, how it was reached, and a way in to each of their days.
import browser
import icons { Icon }
import extra/data_table { DataTable, column }
import ../desk
import ../rules/challenge { DayKey }
import ../rules/diary { Diary }
import ../rules/ledger { Line }
import ../words
import ./case_file { focus_case }
import ./scale { Scale }

// Every walker's bars have the same scale, and a day above it fills its bar.
const bar_scale = Scale { high: 20_000 }

pub view StandingsScreen() {
  live lines = desk.current.diaries.map(ledger.line_of)
  live columns = [
    column("walker", "Walker"),
    column("team", "Team", filter: true),
    column("days", "Day by day", has_data: false),
    column("sent_in", "Sent in"),
    column("overlaps", "Overlaps"),
    column("verdicts", "Verdicts"),
    column("score", "Score"),
  ]

  live table = data_table.table(@lines, line => line.walker, @columns, default_sort: "-score")

  <section class="sheet">
    <div>
      <h2>"Every step accounted for"</h2>
      <p class="muted">
        "Click any day to look into it. " <span class="key doubtful">"In doubt"</span>
        <span class="key ruled">"Settled"</span>
        if not desk.challenge.days_off.is_empty() { <span class="key off">"Day off"</span> }
      </p>
    </div>
    <DataTable table={@table} label="Walkers">
      view cell(line, field) { <Cell line={line} field={field}/> }
      view buttons() {
        <button on.click={download_results()}>
          <Icon name={icons.download}/>"Download results"
        </button>
      }
    </DataTable>
  </section>
}

view Cell(line: Line, field: Str) {
  match field {
    "walker" => "{line.walker}"
    "team" => "{line.team}"
    "days" => if desk.current.diary(line.walker) is some(diary) { <DayStrip diary={diary}/> }
    "sent_in" => "{line.sent_in.with_commas()}"
    "overlaps" => <Adjustment steps={line.overlaps}/>
    "verdicts" => <Adjustment steps={line.verdicts}/>
    else => <strong>{line.score.with_commas()}</strong>
  }
}

view Adjustment(steps: Int) {
  if steps == 0 { <span class="muted">"–"</span> } else { {words.signed(steps)} }
}

view DayStrip(diary: Diary) {
  live doubtful =
    desk.current.queue.filter(case => case.id.walker == diary.walker).map(case => case.id.date)
  live decided =
    desk.current.decided.filter(case => case.id.walker == diary.walker).map(case => case.id.date)

  <div class="strip">
    for at, day in diary.days key day.date {
      score = if day.is_off { "off" } else { diary.scores[at].with_commas() }
      label = "{diary.walker}, {words.short_date(day.date)}: {score}"
      <button
        class="plain"
        class.doubtful={@doubtful.has(day.date)}
        class.ruled={day.standing_ruling is not none or @decided.has(day.date)}
        class.off={day.is_off}
        aria-label={label}
        data-tip={label}
        on.click={
          desk.show(DayKey { walker: diary.walker, date: day.date })
          focus_case()
        }
      >
        if day.is_off {
          <small>"off"</small>
        } else {
          <span style.height="{bar_scale.at(min(diary.scores[at], bar_scale.high))}%"></span>
        }
      </button>
    }
  </div>
}

fn download_results() {
  text = ledger.results_csv(desk.current.diaries, desk.challenge.period.dates())
  Files.download(File([text], "step-results.csv"))
}
