// Counts one walker's day. Each minute goes to one device record at most, so however the records
// overlap, no minute can be paid for twice.
import ./overlaps { Part }
import ./record { Record, minutes_a_day }

pub fn measures(record: Record, minute: Int) -> Bool {
  not record.is_typed() and record.covers(minute)
}

pub fn is_timed_device(record: Record) -> Bool { not record.is_typed() and record.span is not none }

// The device records with times that count, and the minutes that each of them keeps.
pub fn timed_parts(records: [Record]) -> List<Part> {
  // No minute goes to two records, or to one that didn't measure it.
  claim overlaps.are_apart(result)
  claim every part in result {
    records.has(part.record)
      and every minute in part.span.from..part.span.to { measures(part.record, minute) }
  }

  claim overlaps.none_is_cut_for_a_shorter(result)

  overlaps.best_parts(records.filter(is_timed_device))
}

pub fn timed_steps(records: [Record]) -> Int {
  claim result == timed_parts(records).sum(part => part.steps())
  claim if records is [only] {
    result == if is_timed_device(only) { only.steps } else { 0 }
  }

  timed_parts(records).sum(part => part.steps())
}

// A device's total for the day covers every minute of it. So it stands in for the other device
// records if it's higher, and is never added to them.
pub fn device_steps(records: [Record]) -> Int {
  claim result >= timed_steps(records)
  claim every record in records {
    if is_device_total(record) { result >= record.steps }
  }

  claim result == timed_steps(records)
    or any record in records { is_device_total(record) and result == record.steps }

  or_highest_total(timed_steps(records), records)
}

fn or_highest_total(timed: Int, records: [Record]) -> Int {
  var steps = timed
  for record in records {
    if is_device_total(record) { steps = max(steps, record.steps) }
  }

  steps
}

pub fn is_device_total(record: Record) -> Bool { not record.is_typed() and record.span is none }

pub fn typed_steps(records: [Record]) -> Int {
  claim result == records.filter(record => record.source == :hand).sum(record => Int(record.steps))

  records.sum(record => if record.is_typed() { Int(record.steps) } else { 0 })
}

// What a day's records come to before any verdict. Typed steps are taken on trust.
pub fn counted_steps(records: [Record]) -> Int {
  // There's no cap. A record that has the day to itself earns every one of its steps.
  claim if records is [only] { result == only.steps }

  device_steps(records) + typed_steps(records)
}

pub proof fn one_more_record_never_lowers_the_count(fewer: [Record], more: [Record], at: Int) {
  require 0 <= at < more.size and fewer == more.without(at)
  claim if counted_steps(fewer) returns before {
    if counted_steps(more) returns after { before <= after }
  }

  overlaps.more_records_never_count_less(
    fewer.filter(is_timed_device),
    more.filter(is_timed_device),
  )
}

// Neither syncing a record again nor the order of arrival changes what the devices earn.
pub proof fn the_same_records_count_the_same(some_way: [Record], another: [Record]) {
  require every record in some_way { another.has(record) }
  require every record in another { some_way.has(record) }
  claim if device_steps(some_way) returns first {
    if device_steps(another) returns second { first == second }
  }

  spec (these, those) = (some_way.filter(is_timed_device), another.filter(is_timed_device))
  overlaps.more_records_never_count_less(these, those)
  overlaps.more_records_never_count_less(those, these)
}

// What the records come to if they're simply added up.
pub fn sent_in_steps(records: [Record]) -> Int { records.sum(record => Int(record.steps)) }

// The figure for "Go by the watch". The watch keeps every minute that it covers, and otherwise the
// faster record does.
pub fn steps_by_watch(records: [Record]) -> Int {
  or_highest_total(watch_readings(records).sum(), records) + typed_steps(records)
}

// Returns the steps for each minute of the day.
fn watch_readings(records: [Record]) -> List<Int> {
  claim result.size == minutes_a_day
  claim every minute in 0..minutes_a_day { is_one_reading(result[minute], records, minute) }

  var day = List.filled(minutes_a_day, 0)

  // The preferred records come last, and write over the others.
  ranked = records.sorted_by(rank)
  for at, record in ranked {
    invariant every minute in 0..minutes_a_day { is_one_reading(day[minute], ranked[..at], minute) }

    write_over(edit day, record)
  }

  day
}

// A minute earns exactly what one device measured in it, or nothing if none did.
spec fn is_one_reading(steps: Int, records: [Record], minute: Int) -> Bool {
  if any record in records { measures(record, minute) } {
    any record in records {
      measures(record, minute) and steps == record.steps_in(minute)
    }
  } else {
    steps == 0
  }
}

fn write_over(edit day: List<Int>, record: Record) {
  require day.size == minutes_a_day
  claim day.size == minutes_a_day
  claim every minute in 0..minutes_a_day {
    day[minute]
      == if measures(record, minute) { record.steps_in(minute) } else { (old day)[minute] }
  }

  if record.is_typed() { return }
  span = record.span else return
  for minute in span.from..span.to { day[minute] = record.steps_in(minute) }
}

// The pace is scaled so that no two paces round to the same number. The times break ties, so the
// order in which records arrived makes no difference.
fn rank(record: Record) -> (Bool, Int, Int, Int) {
  span = record.span else return (false, 0, 0, 0)
  pace = record.steps * minutes_a_day * minutes_a_day / span.minutes()
  (record.source == :watch, pace, span.from, span.to)
}
