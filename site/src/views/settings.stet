// The challenge's name and dates, for this challenge or for a new one.
import time { Date }
import widgets/dialog
import ../desk
import ../rules/challenge { Challenge, Period, max_days }
import ../rules/sample { sample_challenge }

pub view SettingsDialog(on.close) {
  var name = desk.challenge.name
  var first: Date? = desk.challenge.period.first
  var last: Date? = desk.challenge.period.last
  live period = if @first is some(from) and @last is some(to) {
    Period.between(from, to)
  } else {
    none
  }

  live is_incomplete = @period is none or @name.is_blank()

  fn save() {
    desk.set_details(@name.trim(), @period else return)
    on.close()
  }

  action replace_with(fresh: Challenge) {
    skip if running

    if not await may_discard() { return }
    desk.start_over(fresh)
    await on.close()
  }

  <dialog.AlertDialog class="roomy" aria-label="Challenge settings" on.close={on.close()}>
    <form on.submit={save()}>
      <h2>"The challenge"</h2>
      <label>"Name" <input value={edit @name}/></label>
      <div class="pair">
        <label>"First day" <input type="date" value={edit @first}/></label>
        <label>"Last day" <input type="date" value={edit @last}/></label>
      </div>
      if @period is none {
        <p class="danger" role="alert">"A challenge runs for 1 to {max_days} days."</p>
      }
      <div class="row">
        <button
          type="button"
          class="small"
          disabled={@is_incomplete}
          on.click={replace_with(Challenge { name: @name.trim(), period: @period else return })}
        >
          "Start afresh with these dates"
        </button>
        <button type="button" class="small" on.click={replace_with(sample_challenge())}>
          "Load the sample"
        </button>
      </div>
      <footer>
        <button type="button" class="ghost" on.click={on.close()}>"Cancel"</button>
        <button class="primary" disabled={@is_incomplete}>"Save"</button>
      </footer>
    </form>
  </dialog.AlertDialog>
}

pub fn may_discard() -> Bool {
  if desk.challenge.records.is_empty() { return true }
  await dialog.confirm(
    "Discard every record and verdict?",
    detail: "Undo can bring them back, until you close or reload the page.",
    accept: "Discard",
    decline: "Keep them",
    is_destructive: true,
  )
}
