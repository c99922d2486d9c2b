// What the organizer should know before she trusts the figures.
import icons { Icon }
import ../desk
import ../words

pub view Notices() {
  live outside = desk.challenge.records.count(record => not desk.challenge.period.has(record.date))

  if desk.is_unreadable {
    <p class="alert danger">"The challenge that was saved in this browser couldn't be read."</p>
  }
  if desk.challenge.is_sample {
    <p class="sample">
      <b>"This is a made-up office."</b>
      " Rule on its odd days and watch the race change, or import your own records."
    </p>
  }
  if @outside > 0 {
    <p class="alert warning">
      "{@outside.with_noun("record is", "records are")} outside the challenge's dates, and not counted. "
      "You can change the dates in Settings."
    </p>
  }
}

// No date is cut in two at the end of a line.
pub view DaysOffLine() {
  dates = desk.challenge.days_off

  if dates.is_empty() { return }
  <p class="days-off">
    if dates.size == 1 { "Day off, not counted: " } else { "Days off, not counted: " }
    for at, run in words.date_runs(dates) key at {
      if at > 0 { ", " }
      <b style.white-space="nowrap">{run}</b>
    }
  </p>
}

pub view NoRecords(on.start) {
  <div class="sheet blank">
    <Icon name={icons.footprints}/>
    <h1>"{desk.challenge.name} has no steps yet"</h1>
    <p>
      "Bring in what the phones, watches and walkers reported, and the odd days will line up here."
    </p>
    <DaysOffLine/>
    <button class="primary" on.click={on.start()}>"Import the first records"</button>
  </div>
}
