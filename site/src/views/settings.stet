// The challenge's name, dates and days off, for this challenge or for a new one.
import locale
import time { Date }
import widgets/dialog
import ../desk
import ../rules/challenge { Challenge, Period, max_days }
import ../rules/sample { sample_challenge }
import ../words

pub view SettingsDialog(on.close) {
  var name = desk.challenge.name
  var first: Date? = desk.challenge.period.first
  var last: Date? = desk.challenge.period.last
  var days_off = desk.challenge.days_off
  live period = if @first is some(from) and @last is some(to) {
    Period.between(from, to)
  } else {
    none
  }

  live is_incomplete = @period is none or @name.is_blank()
  live is_all_off = @period is some(dates) and not dates.has_a_day_besides(@days_off)

  fn save() {
    desk.set_details(@name.trim(), @period else return, @days_off)
    on.close()
  }

  action replace_with(fresh: Challenge) {
    skip if running

    if not await may_discard() { return }
    desk.start_over(fresh)
    await on.close()
  }

  <dialog.AlertDialog class="roomy" aria-label="Challenge settings" on.close={on.close()}>
    <form on.submit={save()}>
      <h2>"The challenge"</h2>
      <label>"Name" <input value={edit @name}/></label>
      <div class="pair">
        <label>"First day" <input type="date" value={edit @first}/></label>
        <label>"Last day" <input type="date" value={edit @last}/></label>
      </div>
      if @period is some(dates) {
        <DaysOff period={dates} days_off={edit @days_off}/>
      } else {
        <p class="danger" role="alert">"A challenge runs for 1 to {max_days} days."</p>
      }
      if @is_all_off {
        <p class="danger" role="alert">"At least one day must count, so they can't all be off."</p>
      }
      <div class="row">
        <button
          type="button"
          class="small"
          disabled={@is_incomplete}
          on.click={replace_with(Challenge { name: @name.trim(), period: @period else return })}
        >
          "Start afresh with these dates"
        </button>
        <button type="button" class="small" on.click={replace_with(sample_challenge())}>
          "Load the sample"
        </button>
      </div>
      <footer>
        <button type="button" class="ghost" on.click={on.close()}>"Cancel"</button>
        <button class="primary" disabled={@is_incomplete or @is_all_off}>"Save"</button>
      </footer>
    </form>
  </dialog.AlertDialog>
}

// A mark outside the dates stays in the draft, since typing a date passes through other ones.
view DaysOff(period: Period, edit days_off: List<Date>) {
  <fieldset>
    <legend>"Days off"</legend>
    <small class="muted">"Nobody scores on a day that you tick. Its records are kept."</small>
    <div class="calendar">
      for date in period.dates() key date {
        <label style.grid-column-start="{date.weekday()}">
          <small>{locale.date(date, :short_weekday)}</small>
          <span>{locale.date(date, :month_and_day)}</span>
          <input
            type="checkbox"
            aria-label={words.short_date(date)}
            checked={@days_off.has(date)}
            on.change={
              if checked { @days_off.push(date) } else { @days_off.retain(off => off != date) }
            }
          />
        </label>
      }
    </div>
  </fieldset>
}

pub fn may_discard() -> Bool {
  if desk.challenge.records.is_empty() { return true }
  await dialog.confirm(
    "Discard every record and verdict?",
    detail: "Undo can bring them back, until you close or reload the page.",
    accept: "Discard",
    decline: "Keep them",
    is_destructive: true,
  )
}
