// Small pieces of wording that several screens share.
import locale
import time { Date }
import ./rules/challenge { Period }

pub fn short_date(date: Date) -> Text {
  "{locale.date(date, :short_weekday)}, {locale.date(date, :month_and_day)}"
}

pub fn weekday(date: Date) -> Text { locale.date(date, :weekday) }

pub fn period(dates: Period) -> Text { "{locale.date(dates.first)} to {locale.date(dates.last)}" }

// The dates are in order. Three or more in a row are given as a range, to keep a phone's banner
// short.
pub fn date_runs(dates: [Date]) -> List<Text> {
  var parts = List<Text>(), from = 0
  for to, date in dates {
    if dates.get(to + 1) is some(next) and next.day_number() == date.day_number() + 1 { continue }
    run = dates[from..=to].map(off => locale.date(off, :month_and_day))
    parts.append(if run.size < 3 { run } else { ["{run[0]} to {run[run.size - 1]}"] })
    from = to + 1
  }

  parts
}

pub fn signed(change: Int) -> Text {
  if change < 0 { "−{change.abs().with_commas()}" } else { "+{change.with_commas()}" }
}

pub fn change(steps: Int) -> Text {
  if steps == 0 { "±0" } else { signed(steps) }
}

// What something would do, as in "take off 500 steps".
pub fn change_steps(change: Int) -> Text {
  steps = "{change.abs().with_commas()} {if change.abs() == 1 { "step" } else { "steps" }}"
  if change < 0 {
    "take off {steps}"
  } else if change > 0 {
    "give back {steps}"
  } else {
    "change no score"
  }
}

// As in 874, 6.4k or 60k, for a drawing with little room.
pub fn thousands(steps: Int) -> Text {
  if steps < 1000 { return "{steps}" }
  "{(F64(steps) / 1000.0).to_fixed(if steps < 9950 { 1 } else { 0 })}k"
}

pub fn duration(minutes: Int) -> Text {
  if minutes < 60 { "{minutes} min" } else { "{minutes / 60} h {minutes % 60} min" }
}

pub fn list(names: [Text]) -> Text {
  if names.size < 2 { return names.join("") }
  "{names[..names.size - 1].join(", ")} and {names[names.size - 1]}"
}

pub fn lead(leaders: [Text]) -> Text {
  if leaders.size == 1 { "{leaders[0]} lead" } else { "{list(leaders)} are tied" }
}

pub fn would_lead(leaders: [Text]) -> Text {
  if leaders.size == 1 { "{leaders[0]} would lead" } else { "{list(leaders)} would be tied" }
}

expect list(["Red", "Blue", "Green"]) == "Red, Blue and Green"
expect lead(["Red", "Blue"]) == "Red and Blue are tied"
