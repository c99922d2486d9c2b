// One day of one walker, with the organizer's ruling on it.
import time { Date }
import ./challenge { Ruling, SpreadDays, StandingRuling, Verdict }
import ./counting
import ./record { Record }

// The days in a row, just before some day, on which a walker sent nothing in.
pub type Silence {
  pub readonly days: Size,
  // How many days back each of them that's a day off lies.
  pub readonly days_off: List<Int> = [],
}
  claim every back in @days_off { 1 <= back <= @days }

pub fn Silence.new(days: Size = 0) -> Silence { Silence { days } }

pub fn Silence.a_day_longer(self, is_off: Bool) -> Silence {
  claim result.days == @days + 1 and result.days_off.has(1) == is_off
  claim every back in 1..=@days { result.days_off.has(back + 1) == @days_off.has(back) }

  earlier = @days_off.map(back => back + 1)
  Silence { days: @days + 1, days_off: if is_off { earlier + [1] } else { earlier } }
}

// How many of these days a spread could reach. From a day that counts it stops at a day off, so
// that it keeps its whole total. From a day off it's worked out as if no day were off.
fn Silence.room(self, from_a_day_off: Bool) -> Size {
  if from_a_day_off { return @days }
  @days_off.min().map(nearest => nearest - 1) else @days
}

// A day off keeps its records and its verdict like any other day. It just doesn't count them.
pub type Day {
  pub readonly date: Date,
  pub readonly is_off: Bool,
  pub readonly records: List<Record>,
  // What the records come to once their overlaps are merged, even on a day off.
  pub readonly merged: Size,
  pub readonly silence: Silence,
  pub readonly ruling: Ruling?,
  // There was a verdict, but the records have changed since, or its spread has lost its room.
  pub readonly has_lapsed: Bool,
  // It has lapsed only because its spread would reach a day off.
  pub readonly lapsed_for_a_day_off: Bool,
  pub readonly is_reopened: Bool,
  // Where `ruling` came from, if it isn't the day's own verdict.
  pub readonly standing_ruling: StandingRuling? = none,
}
  claim if @records.is_empty() { @merged == 0 }

pub fn Day.new(
  date: Date,
  take records: List<Record>,
  take silence: Silence = Silence(),
  verdict: Verdict? = none,
  is_off: Bool = false,
  is_reopened: Bool = false,
) -> Day {
  claim result.date == date and result.records == records and result.silence == silence
  claim result.is_off == is_off
  claim result.merged == counting.counted_steps(records)
  claim result.ruling is none
    or (verdict is some(given) and result.ruling == given.ruling and given.evidence == records)
  claim result.spread_days() <= result.room_before() + 1
  claim result.follows(verdict) and result.is_reopened == is_reopened
  claim result.standing_ruling is none

  ruling = if verdict is some(given) and still_fits(given, records, silence.room(is_off)) {
    some(given.ruling)
  } else {
    none
  }

  has_lapsed = verdict is not none and ruling is none
  lapsed_for_a_day_off =
    has_lapsed and verdict is some(given) and still_fits(given, records, silence.days)
  merged = counting.counted_steps(records)
  Day {
    date,
    is_off,
    records,
    merged,
    silence,
    ruling,
    has_lapsed,
    lapsed_for_a_day_off,
    is_reopened,
  }
}

// What the day counts before any verdict.
pub fn Day.counted(self) -> Size {
  if @is_off { 0 } else { @merged }
}

// How many of the silent days before this one a spread from it could reach.
pub fn Day.room_before(self) -> Size { @silence.room(@is_off) }

pub fn Day.under_standing_ruling(self, given: StandingRuling, ruling: Ruling) -> Day {
  Day { ..self, ruling, standing_ruling: given }
}

// A verdict applies unless the day's records have changed, or its spread has no room.
pub spec fn Day.follows(self, verdict: Verdict?) -> Bool {
  given = verdict else return @ruling is none and not @has_lapsed
  lacks_room = given.ruling is :repaired(:spread(days)) and days - 1 > @room_before()
  if given.evidence != @records or lacks_room { return @ruling is none and @has_lapsed }
  @ruling == given.ruling and not @has_lapsed
}

// A verdict is about what the organizer saw, and a spread also needs its room. It loses that if one
// of its silent days leaves the challenge, or gets records and would be paid for twice. A spread
// from a day that counts also loses it if one of them is called off.
fn still_fits(verdict: Verdict, records: [Record], room_before: Size) -> Bool {
  if verdict.ruling is :repaired(:spread(days)) and days > room_before + 1 { return false }
  verdict.evidence == records
}

pub fn Day.is_silent(self) -> Bool { @records.is_empty() }

// It's settled by its own verdict or by a standing ruling, but not by asking its walker.
//
// This has to be a pattern. In a page, Stet 56 takes `@ruling == some(:asked)` to be true of any
// ruling.
pub fn Day.is_settled(self) -> Bool { @ruling is some(ruling) and ruling is not :asked }

// Only a typed entry can have been too low. A day of device records can't be ruled above its
// once-a-minute count, which would bring the doubled minutes back.
pub fn Day.ceiling(self) -> Size? {
  if @records.any(record => record.is_typed()) { none } else { @merged }
}

// The steps that this day's records would earn under a ruling, on whichever days they land.
pub fn Day.credit_if(self, ruling: Ruling?) -> Size {
  claim if not @is_off and not is_recount(ruling) { result == @merged }
  claim if not @is_off and ruling is some(:repaired(:recount(steps))) | some(:agreed(steps)) {
    min(steps, @merged) <= result <= steps
  }

  claim if every record in @records { record.source != :hand } { result <= @merged }
  claim if ruling is some(:repaired(_)) and any record in @records { record.source != :hand } {
    result <= @merged
  }

  // Only its spread makes a day off earn anything.
  claim if @is_off and ruling is not some(:repaired(:spread(_))) { result == 0 }

  if @is_off {
    return if ruling is some(:repaired(:spread(days))) { @shares_if(days).sum() } else { 0 }
  }

  match ruling {
    // An older save's figure may hold doubled steps. The only repair that's meant to raise a day is
    // for a missing digit, and that day has no device records.
    some(:repaired(:recount(steps))) if @records.any(record => not record.is_typed()) =>
      min(steps, @merged)
    some(:repaired(:recount(steps))) | some(:agreed(steps)) => min(steps, @ceiling() else steps)
    some(:repaired(:spread(_))) | some(:accepted) | some(:asked) | none => @merged
  }
}

pub spec fn is_recount(ruling: Ruling?) -> Bool {
  ruling is some(:repaired(:recount(_))) | some(:agreed(_))
}

pub fn Day.credit(self) -> Size { @credit_if(@ruling) }

pub fn Day.spread_days(self) -> Int {
  claim 1 <= result <= 7

  if @ruling is some(:repaired(:spread(days))) { days } else { 1 }
}

// What a spread would score on each of its days, of which this is the last. Its shares are worked
// out as if no day were off, and then a day off gets nothing.
pub fn Day.shares_if(self, days: SpreadDays) -> List<Int> {
  claim result.size == days
  claim every at, share in result {
    back = days - 1 - at
    share == if @reaches_a_day_off(back) { 0 } else { share_of(@merged, days, back) }
  }

  claim 0 <= result.sum() <= @merged
  claim if not @is_off { result.sum() == @merged }

  var kept = shares(@merged, days)
  for at in 0..days {
    if @reaches_a_day_off(days - 1 - at) { kept[at] = 0 }
  }

  kept
}

// Only a spread from a day off can, starting with its own day.
pub fn Day.reaches_a_day_off(self, back: Int) -> Bool {
  @is_off and (back == 0 or @silence.days_off.has(back))
}

// Splits a total as evenly as whole steps allow. The last days get the odd steps.
fn shares(total: Size, days: Int) -> List<Int> {
  require days >= 1
  claim result.size == days
  claim result.sum() == total
  claim every share in result { total / days <= share <= total / days + 1 }
  claim every at, share in result { share == share_of(total, days, days - 1 - at) }

  odd_steps = total % days
  List.filled(days - odd_steps, total / days) + List.filled(odd_steps, total / days + 1)
}

// An even share of a total, for the day that's `back` days before the last.
pub spec fn share_of(total: Int, days: Int, back: Int) -> Int {
  total / days + if back < total % days { 1 } else { 0 }
}
