// Looks for the innocent explanation of an odd day. A finding is only a suggestion: nothing here
// changes a score.
import ./challenge { Repair, SpreadDays, max_spread_days }
import ./counting
import ./day { Day }
import ./record { Record, Span }
import ./slips { Slip }

// It stands in for a walker's usual day until they have enough days of their own.
pub const typical_steps = 8000
const days_for_a_habit = 3

// A smaller total after silence may well be one day's walking.
const big_upload_steps = 20_000

// In steps a minute. A fast runner manages about 200.
pub const max_human_pace = 250

// A longer record is a device's summary of the day, and doesn't show when anything was walked.
const longest_walk_minutes = 12 * 60

// Devices often overlap by a minute or two. That's counted once without troubling the organizer.
const overlap_worth_showing = 500

pub type Explanation =
  | late_upload(days: SpreadDays)
  | typing_slip(Slip)
  | entered_twice(steps: Int)
  | copied_from_device(steps: Int)
  | overlap(doubled: Int)
  | impossible_pace(pace: Int)
  | long_walk(minutes: Int)
  | unexplained

pub data Finding {
  explanation: Explanation,
  repair: Repair?,
  // The paces of any other records that the repair leaves out along with a device's burst.
  other_paces: List<Int> = [],
  // The typing mistakes that lie behind the explained one. The repair mends those too.
  other_mistakes: List<Explanation> = [],
}

// The median, which a few wild days can't drag upward.
pub fn usual_steps(days: [Day]) -> Size? {
  counts = days.map(one_days_steps).filter(steps => steps > 0).sorted()
  if counts.size < days_for_a_habit { return none }
  counts[(counts.size - 1) / 2]
}

pub proof fn usual_is_by_records(days: [Day], others: [Day]) {
  require days.size == others.size and usual_steps(others) returns _
  require every at, day in days {
    day.records == others[at].records
      and day.counted() == others[at].counted()
      and day.silence == others[at].silence
  }

  claim usual_steps(days) == usual_steps(others)
}

// A big upload is taken at its daily average, or a weekly uploader's usual day would be a week.
fn one_days_steps(day: Day) -> Size {
  if day.counted() >= big_upload_steps and has_lump(day.records, day.counted()) {
    day.counted() / upload_days(day)
  } else {
    day.counted()
  }
}

// Returns the first explanation that fits, or none for an ordinary day.
pub fn examine(day: Day, usual: Int) -> Finding? {
  claim if day.counted() >= 35_000 or (day.counted() >= 20_000 and day.counted() * 2 >= usual * 5) {
    result is not none
  }

  claim if day.is_silent() { result is none }

  // Only a late upload excuses a device's impossible pace. Otherwise the fastest one is named.
  claim every record in day.records {
    if not day.is_off and record.source != :hand and record.span is some(span) {
      a_minute = record.steps / (span.to - span.from)
      a_minute <= 250
        or result?.explanation is some(:late_upload(_))
        or (result?.explanation is some(:impossible_pace(named)) and named >= a_minute)
    }
  }

  // A day off is only ever a late upload, whose spread gives something to a day that counts.
  claim if day.is_off and result is some(finding) {
    finding.explanation is :late_upload(_)
      and finding.repair is some(repair)
      and day.credit_if(:repaired(repair)) > 0
  }

  claim if result?.repair is some(:spread(_)) { result?.explanation is some(:late_upload(_)) }
  claim if result?.repair is some(:spread(days)) { days <= day.room_before() + 1 }
  claim if result?.explanation is some(:overlap(_)) | some(:copied_from_device(_)) {
    not day.is_off and not day.is_silent()
  }

  if day.is_off { return upload_on_a_day_off(day, usual) }
  (once, repeated) = without_repeats(typed_entries(day))
  if repeated == 0 and late_upload(day, usual) is some(finding) { return finding }
  if device_burst(day, once, repeated, usual) is some(finding) { return finding }
  if repeated > 0 { return retyped(:entered_twice(repeated), day, once) }
  if typing_slip(day, usual) is some(finding) { return finding }
  if copied_from_device(day) is some(finding) { return finding }
  if typed_too_fast(day) is some(finding) { return finding }

  // An overlap doesn't explain a day that's still high once each minute counts once.
  if high_count(day, usual) is some(finding) { return finding }
  overlap(day)
}

pub fn is_high(steps: Int, usual: Int) -> Bool {
  steps >= 35_000 or (steps >= 20_000 and steps * 2 >= usual * 5)
}

// Someone who claims a huge count every day has no usual day to fall back on.
pub fn ordinary_steps(usual: Int) -> Int {
  if is_high(usual, usual) { typical_steps } else { usual }
}

pub fn pace(record: Record) -> Int? { record.steps / (try record.span).minutes() }

pub fn is_too_fast(record: Record) -> Bool {
  pace(record) is some(steps) and steps > max_human_pace
}

fn recounted(explanation: Explanation, steps: Int) -> Finding {
  Finding { explanation, repair: :recount(steps) }
}

// A repair settles its day, so it can't leave a copy for later. `typed` is the day's entries as
// they were meant.
fn retyped(explanation: Explanation, day: Day, typed: [Record]) -> Finding {
  mended(explanation, typed, day.records, device_steps(day))
}

// `measured` is what the devices among `records` count.
fn mended(explanation: Explanation, typed: [Record], records: [Record], measured: Int) -> Finding {
  doubled = copied_steps(typed, records, measured)
  Finding {
    explanation,
    repair: :recount(measured + counting.typed_steps(typed) - doubled),
    other_mistakes: if doubled > 0 { [:copied_from_device(doubled)] } else { [] },
  }
}

fn typed_entries(day: Day) -> List<Record> { day.records.filter(record => record.is_typed()) }

fn device_steps(day: Day) -> Int { day.counted() - counting.typed_steps(day.records) }

// Returns each entry once, and the steps that its repeats added.
fn without_repeats(typed: [Record]) -> (List<Record>, Int) {
  var once = List<Record>(), repeated = 0
  for entry in typed {
    if once.any(other => other.steps == entry.steps and other.span == entry.span) {
      repeated += entry.steps
    } else {
      once.push(entry)
    }
  }

  (once, repeated)
}

// The one repair leaves out whatever is too fast, and mends all the typing in what's left. A slip
// is mended first, since it can make an entry look too fast.
fn device_burst(day: Day, take typed: List<Record>, repeated: Int, usual: Int) -> Finding? {
  devices = day.records.filter(record => not record.is_typed())
  paces = burst_paces(devices)
  fastest = try paces.first()
  var mistakes = List<Explanation>()
  if repeated > 0 { mistakes.push(:entered_twice(repeated)) }
  for edit entry in typed {
    if is_high(entry.steps, usual) and slips.too_long(entry.steps, usual) is some(slip) {
      mistakes.push(:typing_slip(slip))
      entry.steps = slip.meant
    }
  }

  possible = without_bursts(devices)
  finding = mended(
    :impossible_pace(fastest),
    without_bursts(typed),
    possible,
    counting.device_steps(possible),
  )
  Finding {
    ..finding,
    other_paces: paces[1..] + burst_paces(typed),
    other_mistakes: mistakes + finding.other_mistakes,
  }
}

// The fastest comes first.
fn burst_paces(records: [Record]) -> List<Int> {
  records.filter(is_too_fast).filter_map(pace).sorted_by(steps => -steps)
}

fn without_bursts(records: [Record]) -> List<Record> {
  records.filter(record => not is_too_fast(record))
}

// Silence, and then one lump that's about the size of the missing days. On a day that counts, its
// spread stops at a day off, so just after one it has no repair.
fn late_upload(day: Day, usual: Int) -> Finding? {
  days = try SpreadDays.of(upload_days(day))
  steps = day.merged
  is_several_days = steps * 10 >= usual * 17
  if not has_lump(day.records, steps) or not is_several_days or steps / days > usual * 2 {
    return none
  }

  reach = SpreadDays.of(min(days, day.room_before() + 1))
  Finding { explanation: :late_upload(days), repair: reach.map(within => Repair.spread(within)) }
}

// Nothing else about a day off could change a score.
fn upload_on_a_day_off(day: Day, usual: Int) -> Finding? {
  finding = try late_upload(day, usual)
  if day.credit_if(:repaired(try finding.repair)) > 0 { finding } else { none }
}

// The day itself, and the silent ones just before it that an upload could stand for.
fn upload_days(day: Day) -> Int { min(day.silence.days + 1, max_spread_days) }

fn has_lump(records: [Record], counted: Int) -> Bool {
  records.any(record => is_lump(record) and record.steps * 2 > counted)
}

fn is_lump(record: Record) -> Bool { is_summary(record) or is_too_fast(record) }

// This includes a record with no times.
fn is_summary(record: Record) -> Bool { record.times().minutes() > longest_walk_minutes }

fn typing_slip(day: Day, usual: Int) -> Finding? {
  var entries = typed_entries(day)
  at = try entries.find(try entries.max_by(entry => entry.steps))
  typed = entries[at].steps

  // A small entry that has times, or sits beside other records, is just a short walk.
  is_whole_day = day.records.size == 1 and day.records[0].span is none
  slip = if is_high(typed, usual) {
    try slips.too_long(typed, usual)
  } else if is_whole_day {
    try slips.too_short(typed, usual)
  } else {
    return none
  }

  entries[at].steps = slip.meant
  retyped(:typing_slip(slip), day, entries)
}

fn copied_from_device(day: Day) -> Finding? {
  doubled = copied_steps(typed_entries(day), day.records, device_steps(day))
  if doubled == 0 { return none }
  recounted(:copied_from_device(doubled), day.counted() - doubled)
}

// An entry that's too long to be one walk may be a copy of the whole day, as one with no times is.
fn copied_steps(typed: [Record], records: [Record], measured: Int) -> Int {
  claim 0 <= result <= typed.sum(entry => Int(entry.steps))

  var doubled = 0
  for entry in typed {
    within = entry.span.map(span => in_both(entry.steps, measured_during(span, records))) else 0
    doubled += if within == 0 and is_summary(entry) {
      in_both(entry.steps, measured)
    } else {
      within
    }
  }

  doubled
}

// Of each two copies, a repair drops the smaller, so that the walker keeps the better figure.
fn in_both(typed: Int, measured: Int) -> Int {
  smaller = min(typed, measured)
  if smaller * 4 >= max(typed, measured) * 3 { smaller } else { 0 }
}

// This looks at the entry's times alone. The day's count may leave out the very walk that was
// copied, in favor of a longer record around it.
fn measured_during(span: Span, records: [Record]) -> Int {
  counting.timed_steps(records.filter_map(record => record.trimmed_to(span)))
}

fn typed_too_fast(day: Day) -> Finding? {
  fastest = try burst_paces(day.records).max()
  possible = without_bursts(day.records)
  recounted(:impossible_pace(fastest), min(day.counted(), counting.counted_steps(possible)))
}

fn high_count(day: Day, usual: Int) -> Finding? {
  if not is_high(day.counted(), usual) { return none }
  walks = counting.timed_parts(day.records).filter(part => not is_summary(part.record))
  is_measured = walks.sum(part => part.steps()) * 10 >= day.counted() * 9
  explanation: Explanation = if is_measured {
    :long_walk(walks.sum(part => part.span.minutes()))
  } else {
    :unexplained
  }

  recounted(explanation, ordinary_steps(usual))
}

fn overlap(day: Day) -> Finding? {
  doubled = counting.claimed_steps(day.records) - day.counted()
  if doubled < overlap_worth_showing { return none }
  by_watch = counting.steps_by_watch(day.records)
  if by_watch >= day.counted() {
    return Finding { explanation: :overlap(doubled), repair: none }
  }

  recounted(:overlap(doubled), by_watch)
}
