// One day of one walker, with the organizer's ruling on it.
import time { Date }
import ./challenge { Ruling, SpreadDays, StandingRuling, Verdict }
import ./counting
import ./record { Record }

pub type Day {
  pub readonly date: Date,
  pub readonly is_off: Bool = false,
  // A day off has no records here, and counts nothing.
  pub readonly records: List<Record>,
  pub readonly counted: Size,
  // What was sent in for a day off, and what that would have counted.
  pub readonly left_out: List<Record> = [],
  pub readonly left_out_count: Size = 0,
  // How many days in a row, just before this one, have no records.
  pub readonly silent_before: Size,
  // How many of those a spread could reach. It stops at a day off, unless its own day is one.
  pub readonly room_before: Size,
  // On a day off, how many days back each of those that's off too lies.
  pub readonly off_before: List<Int> = [],
  pub readonly ruling: Ruling?,
  // There was a verdict, but the records have changed since.
  pub readonly has_lapsed: Bool,
  // It has lapsed only because its spread would reach a day off.
  pub readonly lapsed_for_a_day_off: Bool,
  pub readonly is_reopened: Bool,
  // Where `ruling` came from, if it isn't the day's own verdict.
  pub readonly settled_by: StandingRuling? = none,
}
  claim if @is_off { @records.is_empty() } else { @left_out.is_empty() }
  claim if @records.is_empty() { @counted == 0 }

pub fn Day.new(
  date: Date,
  take records: List<Record>,
  silent_before: Size,
  room_before: Size,
  verdict: Verdict?,
  is_reopened: Bool = false,
) -> Day {
  claim result.date == date and result.records == records and result.silent_before == silent_before
  claim result.room_before == room_before and not result.is_off and result.left_out.is_empty()
  claim result.counted == counting.counted_steps(records)
  claim result.ruling is none
    or (verdict is some(given) and result.ruling == given.ruling and given.evidence == records)
  claim result.spread_days() <= room_before + 1
  claim result.follows(verdict) and result.is_reopened == is_reopened
  claim result.settled_by is none

  ruling = if verdict is some(given) and still_fits(given, records, room_before) {
    some(given.ruling)
  } else {
    none
  }

  has_lapsed = verdict is not none and ruling is none
  lapsed_for_a_day_off =
    has_lapsed and verdict is some(given) and still_fits(given, records, silent_before)
  counted = counting.counted_steps(records)
  Day {
    date,
    counted,
    records,
    silent_before,
    room_before,
    ruling,
    has_lapsed,
    lapsed_for_a_day_off,
    is_reopened,
  }
}

// It keeps its verdict, since a spread still scores on the days that count.
pub fn Day.called_off(self, take off_before: List<Int>) -> Day {
  Day {
    ..self,
    is_off: true,
    records: [],
    counted: 0,
    left_out: @records,
    left_out_count: @counted,
    off_before,
  }
}

// The day's records and their count, whether or not it's off.
pub fn Day.sent(self) -> [Record] {
  if @is_off { @left_out } else { @records }
}

pub fn Day.sent_count(self) -> Size {
  if @is_off { @left_out_count } else { @counted }
}

pub fn Day.settled(self, given: StandingRuling, ruling: Ruling) -> Day {
  Day { ..self, ruling, settled_by: given }
}

// A verdict applies unless the day's records have changed, or its spread has no room.
pub spec fn Day.follows(self, verdict: Verdict?) -> Bool {
  given = verdict else return @ruling is none and not @has_lapsed
  lacks_room = given.ruling is :repaired(:spread(days)) and days - 1 > @room_before
  if given.evidence != @sent() or lacks_room { return @ruling is none and @has_lapsed }
  @ruling == given.ruling and not @has_lapsed
}

// A verdict is about what the organizer saw. A spread also lapses if one of its silent days gets
// records of its own, since that day would otherwise be paid for twice, or if one is called off.
fn still_fits(verdict: Verdict, records: [Record], room_before: Size) -> Bool {
  if verdict.ruling is :repaired(:spread(days)) and days > room_before + 1 { return false }
  verdict.evidence == records
}

pub fn Day.is_silent(self) -> Bool { @records.is_empty() }

pub fn Day.has_nothing_sent(self) -> Bool { @is_silent() and @left_out.is_empty() }

pub fn Day.can_take_a_share(self) -> Bool { @is_silent() and not @is_off }

// This has to be a pattern. In a page, Stet 56 takes `@ruling == some(:asked)` to be true of any
// ruling.
pub fn Day.is_settled(self) -> Bool { @ruling is some(ruling) and ruling is not :asked }

// Only a typed entry can have been too low. A day of device records can't be ruled above its
// once-a-minute count, which would bring the doubled minutes back.
pub fn Day.ceiling(self) -> Size? {
  if @sent().any(record => record.is_typed()) { none } else { @sent_count() }
}

// The steps that this day's records would earn under a ruling, on whichever days they land.
pub fn Day.credit_if(self, ruling: Ruling?) -> Size {
  claim if not @is_off and not is_recount(ruling) { result == @counted }
  claim if not @is_off and ruling is some(:repaired(:recount(steps))) | some(:agreed(steps)) {
    min(steps, @counted) <= result <= steps
  }

  claim if every record in @sent() { record.source != :hand } { result <= @sent_count() }
  claim if ruling is some(:repaired(_)) and any record in @sent() { record.source != :hand } {
    result <= @sent_count()
  }

  // Only its spread makes a day off earn anything.
  claim if @is_off and ruling is not some(:repaired(:spread(_))) { result == 0 }

  if @is_off {
    return if ruling is some(:repaired(:spread(days))) { @shares_if(days).sum() } else { 0 }
  }

  match ruling {
    // A saved figure may hold doubled steps. The only repair that adds any is a missing digit.
    some(:repaired(:recount(steps))) if @records.any(record => not record.is_typed()) =>
      min(steps, @counted)
    some(:repaired(:recount(steps))) | some(:agreed(steps)) => min(steps, @ceiling() else steps)
    some(:repaired(:spread(_))) | some(:accepted) | some(:asked) | none => @counted
  }
}

pub spec fn is_recount(ruling: Ruling?) -> Bool {
  ruling is some(:repaired(:recount(_))) | some(:agreed(_))
}

pub fn Day.credit(self) -> Size { @credit_if(@ruling) }

pub fn Day.spread_days(self) -> Int {
  claim 1 <= result <= 7

  if @ruling is some(:repaired(:spread(days))) { days } else { 1 }
}

// What a spread would score on each of its days, of which this is the last. Its shares are worked
// out as if no day were off, and then a day off gets nothing.
pub fn Day.shares_if(self, days: SpreadDays) -> List<Int> {
  claim result.size == days
  claim every at, share in result {
    back = days - 1 - at
    share == if @reaches_a_day_off(back) { 0 } else { share_of(@sent_count(), days, back) }
  }

  claim 0 <= result.sum() <= @sent_count()
  claim if not @is_off { result.sum() == @counted }

  var kept = shares(@sent_count(), days)
  for at in 0..days {
    if @reaches_a_day_off(days - 1 - at) { kept[at] = 0 }
  }

  kept
}

// Only a spread from a day off can, starting with its own day.
pub fn Day.reaches_a_day_off(self, back: Int) -> Bool {
  @is_off and (back == 0 or @off_before.has(back))
}

// Splits a total as evenly as whole steps allow. The last days get the odd steps.
fn shares(total: Size, days: Int) -> List<Int> {
  require days >= 1
  claim result.size == days
  claim result.sum() == total
  claim every share in result { total / days <= share <= total / days + 1 }
  claim every at, share in result { share == share_of(total, days, days - 1 - at) }

  odd_steps = total % days
  List.filled(days - odd_steps, total / days) + List.filled(odd_steps, total / days + 1)
}

// An even share of a total, for the day that's `back` days before the last.
pub spec fn share_of(total: Int, days: Int, back: Int) -> Int {
  total / days + if back < total % days { 1 } else { 0 }
}
