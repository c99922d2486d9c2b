// Puts a case into words. They describe the records, and never the walker's honesty.
import ./rules/case { Case }
import ./rules/challenge { Habit, Ruling, Stance, StandingRuling }
import ./rules/counting
import ./rules/findings { Explanation }
import ./rules/race
import ./rules/review { Review }
import ./rules/slips { Slip }
import ./words

pub type Advice = accept | repair | ask

pub fn advice(case: Case) -> Advice? {
  if stays_high(case) or stands_for_a_day_off(case) { return :ask }
  match try case.finding?.explanation {
    :overlap(_) | :long_walk(_) => :accept
    :typing_slip(slip) if slip.kind == :missing_digit => :ask
    :late_upload(_) | :typing_slip(_) | :entered_twice(_) | :copied_from_device(_) => :repair
    :impossible_pace(_) | :unexplained => :ask
  }
}

// A day can have a second thing wrong with it, behind the one that its repair mends.
fn stays_high(case: Case) -> Bool {
  case.repair() is some(:recount(steps))
    and findings.is_high(steps, findings.usual_or_typical(case.usual))
}

// No spread can take a day off's steps out of an upload, so only the walker can say what they were.
fn stands_for_a_day_off(case: Case) -> Bool {
  case.finding?.explanation is some(:late_upload(days)) and days > case.day.room_before() + 1
}

// What the organizer should know beyond the likely explanation.
pub fn caveats(case: Case) -> List<Text> {
  var sentences = List<Text>()
  if case.is_set_aside() { return sentences }
  doubled = counting.sent_in_steps(case.day.records) - case.day.merged
  if doubled > 0 and case.finding?.explanation is not some(:overlap(_)) {
    sentences.push(
      "Where devices overlap, {doubled.with_commas()} doubled steps are already left out."
    )
  }

  if stays_high(case) {
    sentences.push("Even with the repair it's a very big day, so it's worth asking.")
  }

  if stands_for_a_day_off(case) {
    sentences.push("It may hold steps from a day off, which a spread can't reach or take out.")
  }

  if case.day.is_off {
    sentences.push(
      "It came in on a day off, so only a spread's shares for the days that count can score."
    )
  }

  sentences
}

// Says why a case could change the winner, where its repair doesn't show that.
pub fn ordinary_day_upset(case: Case, review: Review) -> Text? {
  if case.stakes != :decisive { return none }
  if case.repair() is some(repair)
      and review.leaders_if(case, :repaired(repair)) != race.leaders(review.teams) {
    return none
  }

  steps = try case.ordinary_day()
  "The lead rests on how big this day was. At an ordinary {steps.with_commas()}, "
    + "{words.would_lead(review.leaders_if(case, :agreed(steps)))}."
}

pub fn title(case: Case) -> Text {
  finding = case.finding else return plain_title(case)
  match finding.explanation {
    :late_upload(3) if case.id.date.weekday() == 1 => "A weekend uploaded at once"
    :late_upload(days) => "{days} days uploaded at once"
    :typing_slip(slip) => match slip.kind {
      :extra_zero => "One zero too many"
      :doubled_digit => "A key pressed twice"
      :missing_digit => "A digit went missing"
    }
    :entered_twice(_) => "The same entry sent twice"
    :copied_from_device(_) => "Typed in, but already counted"
    :overlap(_) if case.day.records.any(counting.is_device_total) => "One day on two devices"
    :overlap(_) => "One walk recorded twice"
    :impossible_pace(_) => "Faster than feet can go"
    :long_walk(_) => "A very long walk"
    :unexplained => "A big day with little detail"
  }
}

fn plain_title(case: Case) -> Text {
  if case.day.is_off { return "A day off" }
  if case.day.is_silent() { return "No records" }
  if case.day.has_lapsed { "Changed since your verdict" } else { "An ordinary day" }
}

pub fn explanation(case: Case) -> Text {
  if case.finding is some(finding) {
    return explain(finding.explanation, case)
      + explain_other_paces(finding.other_paces)
      + finding.other_mistakes.map(mistake => " {explain_other(mistake, case)}").join("")
  }

  if case.day.is_off and not case.day.is_silent() {
    "Nobody scores on this day. Its {case.day.records.size.with_noun("record is", "records are")} "
      + "kept under Records, and will count again if you unmark the day in Settings."
  } else if case.day.is_off {
    "Nobody scores on this day, and nothing was sent in for it."
  } else if case.day.is_silent() and case.score > 0 {
    "This day has its share of a late upload that you spread."
  } else if case.day.is_silent() {
    "Nothing was sent in for this day."
  } else {
    "Nothing about this day looks odd."
  }
}

fn explain(likely: Explanation, case: Case) -> Text {
  merged = case.day.merged.with_commas()
  match likely {
    :late_upload(days) => "Nothing arrived for {case.day.silence.days.with_noun("day", "days")}, "
      + "and then {merged} steps did. Over {days} days that's about "
      + "{(case.day.merged / days).with_commas()} a day, {beside_usual(case)}."
    :typing_slip(slip) => "{explain_slip(slip)}, {beside_usual(case)}."
    :entered_twice(steps) => "The very same count was typed in more than once, as happens when a "
      + "form seems not to have gone through. That adds {steps.with_commas()} steps."
    :copied_from_device(steps) => "A typed entry closely matches what a device measured over the "
      + "same time. If it's the same walking, {steps.with_commas()} steps are in here twice."
    :overlap(doubled) => "Device records cover the same minutes. Each minute already counts once, "
      + "as the Merged row shows, which leaves out {doubled.with_commas()} doubled steps."
    :impossible_pace(pace) => "One record runs at {pace.with_commas()} steps a minute, where a "
      + "fast runner manages about 200. A bumpy ride can do that, and so can a wrong end time."
    :long_walk(minutes) => "{merged} is a lot, {beside_usual(case)}. But a device measured "
      + "{words.duration(minutes)} of walking at a human pace, so it looks real."
    :unexplained => "{merged} is a lot, {beside_usual(case)}. The records show neither a mistake "
      + "nor when all of it was walked, so only the walker can say."
  }
}

fn explain_other_paces(paces: [Int]) -> Text {
  if paces.is_empty() { return "" }
  " {paces.size.with_noun("more record is", "more records are")} too fast as well, at "
    + "{words.list(Set.of(paces).keys().map(pace => pace.with_commas()))} a minute."
}

fn explain_other(mistake: Explanation, case: Case) -> Text {
  :copied_from_device(steps) = mistake else return explain(mistake, case)
  "With that mended, a typed entry closely matches what a device measured over the same time. If "
    + "it's the same walking, {steps.with_commas()} steps are still in here twice."
}

fn explain_slip(slip: Slip) -> Text {
  mend = match slip.kind {
    :extra_zero => "With one zero fewer it's"
    :doubled_digit => "Without the repeated digit it's"
    :missing_digit => "With one more digit it's about"
  }

  "{slip.typed.with_commas()} was typed by hand. {mend} {slip.meant.with_commas()}"
}

fn beside_usual(case: Case) -> Text {
  usual = case.usual else return "next to a typical walker's {findings.typical_steps.with_commas()}"
  "next to their usual {usual.with_commas()}"
}

pub fn describe_claim(case: Case) -> Text {
  if case.day.is_off { return "Count none of it, as the day is off." }
  "Count {case.day.counted().with_commas()}."
}

pub fn describe_repair(case: Case) -> Text? {
  finding = try case.finding
  steps = match try finding.repair {
    :spread(days) if case.day.is_off =>
      return "Spread it over {days} days. Those that count get {case.change().with_commas()}."
    :spread(days) => return "Spread all {case.day.counted().with_commas()} over {days} days."
    :recount(steps) => steps.with_commas()
  }

  match finding.explanation {
    :typing_slip(_) | :late_upload(_) => "Count {steps}."
    :entered_twice(_) | :copied_from_device(_) => "Count it once, for {steps}."
    :overlap(_) => "Go by the watch, for {steps}."
    :impossible_pace(_) if finding.other_mistakes.is_empty() => "Leave out the burst, for {steps}."
    :impossible_pace(_) => "Leave out the burst and mend the typing, for {steps}."
    :long_walk(_) | :unexplained => "Count an ordinary day, {steps}."
  }
}

pub fn describe_ruling(case: Case, ruling: Ruling) -> Text {
  steps = case.day.credit().with_commas()
  if case.day.standing_ruling is some(given) {
    no_repair = if given.stance == :repair and ruling is :accepted {
      "There's nothing to repair. "
    } else {
      ""
    }

    return "Settled by your standing ruling for {whom(given)}, "
      + "“{stance_name(given.habit, given.stance)}”. {no_repair}The day counts {steps} steps."
  }

  match ruling {
    :asked => "Waiting for an answer. The day keeps its {steps} steps meanwhile."
    :accepted => "You accepted the claim. The day counts {steps} steps."
    :repaired(:recount(_)) => "You took the repair. The day counts {steps} steps."
    :repaired(:spread(days)) if case.day.is_off =>
      "You took the repair. Of its {days} days, those that count get {steps} steps."
    :repaired(:spread(days)) => "You took the repair. All {steps} steps count, over {days} days."
    :agreed(_) => "You entered the walker's answer. The day counts {steps} steps."
  }
}

pub table habit_name(habit: Habit) -> Str {
  :two_devices  => "two devices"
  :typed_copies => "typed copies"
}

pub table stance_name(habit: Habit, stance: Stance) -> Str {
  _             | :accept => "Accept"
  :two_devices  | :repair => "Go by the watch"
  :typed_copies | :repair => "Count it once"
}

pub fn whom(given: StandingRuling) -> Text { given.walker else "everyone" }
