// Drafts the message to a walker. It asks about the records, and accuses nobody.
import locale
import ./rules/case { Case }
import ./words

pub fn draft(case: Case) -> Text {
  (first_name, _) = case.id.walker.cut(' ')
  date = "{words.weekday(case.id.date)}, {locale.date(case.id.date, :month_and_day)}"
  [
    "Hi {first_name},",
    "I'm tidying up the step challenge, and have a quick question about {date}. {question(case)}",
    "The day counts as {case.day.counted().with_commas()} steps in the meantime. Thanks!",
  ].join("\n\n")
}

fn question(case: Case) -> Text {
  finding = case.finding else return "Could you check your count for that day?"
  match finding.explanation {
    :late_upload(days) => "It looks as if {days} days of steps arrived together. Is that right?"
    :typing_slip(slip) => "The entry says {slip.typed.with_commas()}. Is that right, or did you "
      + "mean something like {slip.meant.with_commas()}?"
    :entered_twice(_) => "The same count came in more than once. Were those separate walks?"
    :copied_from_device(_) => "Your typed entry is close to what your device counted. Was it the "
      + "same walking, or extra?"
    :overlap(_) => "Some of your walking was recorded twice. Which count do you trust more?"
    :impossible_pace(_) => "One record has a lot of steps in a short time. Could its times be off, "
      + "or could a ride have been picked up as steps?"
    :long_walk(_) | :unexplained => "That looks like quite a day! Where did it take you?"
  }
}
