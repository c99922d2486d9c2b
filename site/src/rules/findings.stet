// Looks for the innocent explanation of an odd day. A finding is only a suggestion: nothing here
// changes a score.
import ./challenge { Repair, SpreadDays, max_spread_days }
import ./counting
import ./day { Day }
import ./mending { Mending }
import ./record { Record }
import ./slips { Slip }

// It stands in for a walker's usual day until they have enough days of their own.
pub const typical_steps = 8000
const days_for_a_usual_day = 3

// A smaller total after silence may well be one day's walking.
const big_upload_steps = 20_000

// In steps a minute. A fast runner manages about 200.
const max_human_pace = 250

// A longer record is a summary of the day, and doesn't show when anything was walked.
const longest_walk_minutes = 12 * 60

// Devices often overlap by a minute or two. That's counted once without troubling the organizer.
const overlap_worth_showing = 500

pub type Explanation =
  | late_upload(days: SpreadDays)
  | typing_slip(Slip)
  | entered_twice(steps: Int)
  | copied_from_device(steps: Int)
  | overlap(doubled: Int)
  | impossible_pace(pace: Int)
  | long_walk(minutes: Int)
  | unexplained

pub data Finding {
  explanation: Explanation,
  repair: Repair?,
  // The paces of any other records that the repair leaves out along with a device's burst.
  other_paces: List<Int> = [],
  // The typing mistakes that lie behind the explained one. The repair mends those too.
  other_mistakes: List<Explanation> = [],
}

// The median, which a few wild days can't drag upward.
pub fn usual_steps(days: [Day]) -> Size? {
  counts = days.map(one_days_steps).filter(steps => steps > 0).sorted()
  if counts.size < days_for_a_usual_day { return none }
  counts[(counts.size - 1) / 2]
}

// What a walker's days are judged against.
pub fn usual_or_typical(usual: Size?) -> Size { usual else typical_steps }

pub proof fn usual_is_by_records(days: [Day], others: [Day]) {
  require days.size == others.size and usual_steps(others) returns _
  require every at, day in days {
    day.records == others[at].records
      and day.is_off == others[at].is_off
      and day.merged == others[at].merged
      and day.silence == others[at].silence
  }

  claim usual_steps(days) == usual_steps(others)
}

// A big upload is taken at its daily average, or a weekly uploader's usual day would be a week.
fn one_days_steps(day: Day) -> Size {
  if day.counted() >= big_upload_steps and has_lump(day) {
    day.counted() / upload_days(day)
  } else {
    day.counted()
  }
}

// Returns none for an ordinary day.
pub fn examine(day: Day, usual: Int) -> Finding? {
  claim if day.counted() >= 35_000 or (day.counted() >= 20_000 and day.counted() * 2 >= usual * 5) {
    result is not none
  }

  claim if day.is_silent() { result is none }

  // Only a late upload excuses a device's impossible pace. Otherwise the fastest one is named.
  claim every record in day.records {
    if not day.is_off and record.source != :hand and record.span is some(span) {
      a_minute = record.steps / (span.to - span.from)
      a_minute <= 250
        or result?.explanation is some(:late_upload(_))
        or (result?.explanation is some(:impossible_pace(named)) and named >= a_minute)
    }
  }

  // A day off is only ever a late upload, whose spread gives something to a day that counts.
  claim if day.is_off and result is some(finding) {
    finding.explanation is :late_upload(_)
      and finding.repair is some(repair)
      and day.credit_if(:repaired(repair)) > 0
  }

  claim if result?.repair is some(:spread(_)) { result?.explanation is some(:late_upload(_)) }
  claim if result?.repair is some(:spread(days)) { days <= day.room_before() + 1 }
  claim if result?.explanation is some(:overlap(_)) | some(:copied_from_device(_)) {
    not day.is_off and not day.is_silent()
  }

  if day.is_off { return upload_on_a_day_off(day, usual) }

  // The first explanation that fits gives the day its one repair, so the order matters.
  var mending = Mending(day)
  has_repeats = mending.drop_repeats()

  // An upload's lump can look like a burst, a slip or a high day, so it's looked for first. But a
  // spread keeps every step, and would settle the day with a repeated entry still in it.
  if not has_repeats and late_upload(day, usual) is some(finding) { return finding }

  // The repair of a typing mistake would settle the day with a device's burst still in it.
  if device_burst(edit mending, usual) is some(finding) { return finding }
  if typing_mistake(edit mending, has_repeats, usual) is some(finding) { return finding }

  // A typed entry's pace comes after those, since it's often too fast only because of a slip.
  if typed_burst(edit mending) is some(finding) { return finding }

  // An overlap doesn't explain a day that's still high once each minute counts once.
  if high_count(day, usual) is some(finding) { return finding }
  overlap(day)
}

pub fn is_high(steps: Int, usual: Int) -> Bool {
  steps >= 35_000 or (steps >= 20_000 and steps * 2 >= usual * 5)
}

// Someone who claims a huge count every day has no usual day to fall back on.
pub fn ordinary_steps(usual: Int) -> Int {
  if is_high(usual, usual) { typical_steps } else { usual }
}

fn pace(record: Record) -> Int? { record.steps / (try record.span).minutes() }

pub fn is_too_fast(record: Record) -> Bool {
  pace(record) is some(steps) and steps > max_human_pace
}

fn with_recount(explanation: Explanation, steps: Int) -> Finding {
  Finding { explanation, repair: :recount(steps) }
}

// Silence, and then one lump that's about the size of the missing days. On a day that counts, its
// spread stops at a day off, so just after one it has no repair.
fn late_upload(day: Day, usual: Int) -> Finding? {
  days = try SpreadDays.of(upload_days(day))
  steps = day.merged
  is_several_days = steps * 10 >= usual * 17
  if not has_lump(day) or not is_several_days or steps / days > usual * 2 { return none }

  reach = SpreadDays.of(min(days, day.room_before() + 1))
  Finding { explanation: :late_upload(days), repair: reach.map(within => Repair.spread(within)) }
}

// Nothing else about a day off could change a score.
fn upload_on_a_day_off(day: Day, usual: Int) -> Finding? {
  finding = try late_upload(day, usual)
  if day.credit_if(:repaired(try finding.repair)) > 0 { finding } else { none }
}

// The day itself, and the silent ones just before it that an upload could stand for.
fn upload_days(day: Day) -> Int { min(day.silence.days + 1, max_spread_days) }

fn has_lump(day: Day) -> Bool {
  day.records.any(record => is_lump(record) and record.steps * 2 > day.merged)
}

fn is_lump(record: Record) -> Bool { is_summary(record) or is_too_fast(record) }

// This includes a record with no times.
pub fn is_summary(record: Record) -> Bool { record.times().minutes() > longest_walk_minutes }

// The next three repairs differ on purpose. Each leaves `mending` as it was if it doesn't apply.
//
//                    repeats    slips                       typed bursts    copies
//   device_burst     dropped    every high entry            dropped         counted once
//   typing_mistake   dropped    the largest entry, if no    kept            counted once
//                               entry was repeated
//   typed_burst      none       none found                  dropped         none found

// This is the one repair that mends everything, and its case names all of it. The slips come before
// the typed paces, since a slip can make an entry look too fast.
fn device_burst(edit mending: Mending, usual: Int) -> Finding? {
  paces = burst_paces(mending.devices)
  fastest = try paces.first()
  mending.mend_every_high_entry(usual)
  other_paces = paces[1..] + burst_paces(mending.typed)
  mending.drop_bursts()
  mending.count_copies_once()
  Finding {
    ..with_recount(:impossible_pace(fastest), mending.steps()),
    other_paces,
    other_mistakes: mending.mistakes,
  }
}

// This mends the repeats or else one slip, since a repeat is plain to see and a slip is a guess.
// Either may hide a copy, which can't be left for later once the repair has settled the day.
fn typing_mistake(edit mending: Mending, has_repeats: Bool, usual: Int) -> Finding? {
  if not has_repeats { mending.mend_the_largest_entry(usual) }
  mending.count_copies_once()
  first = try mending.mistakes.first()
  Finding { ..with_recount(first, mending.steps()), other_mistakes: mending.mistakes[1..] }
}

// This leaves out every entry that's too fast, but names only the fastest.
fn typed_burst(edit mending: Mending) -> Finding? {
  fastest = try burst_paces(mending.typed).first()
  mending.drop_bursts()
  with_recount(:impossible_pace(fastest), mending.steps())
}

// The fastest comes first.
fn burst_paces(records: [Record]) -> List<Int> {
  claim every record in records {
    if pace(record) is some(steps) and steps > max_human_pace {
      result.first() is some(fastest) and fastest >= steps
    }
  }

  records.filter(is_too_fast).filter_map(pace).sorted_by(steps => -steps)
}

fn high_count(day: Day, usual: Int) -> Finding? {
  if not is_high(day.counted(), usual) { return none }
  walks = counting.timed_parts(day.records).filter(part => not is_summary(part.record))
  is_measured = walks.sum(part => part.steps()) * 10 >= day.counted() * 9
  explanation: Explanation = if is_measured {
    :long_walk(walks.sum(part => part.span.minutes()))
  } else {
    :unexplained
  }

  with_recount(explanation, ordinary_steps(usual))
}

fn overlap(day: Day) -> Finding? {
  doubled = counting.sent_in_steps(day.records) - day.counted()
  if doubled < overlap_worth_showing { return none }
  by_watch = counting.steps_by_watch(day.records)
  if by_watch >= day.counted() {
    return Finding { explanation: :overlap(doubled), repair: none }
  }

  with_recount(:overlap(doubled), by_watch)
}
