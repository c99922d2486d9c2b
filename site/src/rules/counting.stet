// Counts one walker's day. Each minute has room for one device's reading, so however the records
// overlap, no minute can be paid for twice.
import ./record { Record, Source, minutes_a_day, minutes_add_up }

// What a minute earns, and the device that it came from.
pub data Reading { steps: Int = 0, source: Source? = none }

// Which record keeps a minute that several of them cover.
pub type Preference = higher | watch

pub fn measures(record: Record, minute: Int) -> Bool {
  not record.is_typed() and record.covers(minute)
}

fn reading_of(record: Record, minute: Int) -> Reading {
  Reading { steps: record.steps_in(minute), source: record.source }
}

// Returns a reading for each minute of the day.
pub fn readings(records: [Record], preference: Preference) -> List<Reading> {
  claim result.size == minutes_a_day
  claim every minute in 0..minutes_a_day { is_one_reading(result[minute], records, minute) }

  var day = List.filled(minutes_a_day, Reading {})

  // The preferred records come last, and write over the others.
  ranked = records.sorted_by(record => rank(record, preference))
  for at, record in ranked {
    invariant every minute in 0..minutes_a_day { is_one_reading(day[minute], ranked[..at], minute) }

    write_over(edit day, record)
  }

  day
}

// A minute earns exactly what one device measured in it, or nothing if none did.
pub spec fn is_one_reading(reading: Reading, records: [Record], minute: Int) -> Bool {
  if any record in records { measures(record, minute) } {
    any record in records {
      measures(record, minute) and reading.steps == record.steps_in(minute)
    }
  } else {
    reading.steps == 0
  }
}

fn write_over(edit day: List<Reading>, record: Record) {
  require day.size == minutes_a_day
  claim day.size == minutes_a_day
  claim every minute in 0..minutes_a_day {
    day[minute]
      == if measures(record, minute) { reading_of(record, minute) } else { (old day)[minute] }
  }

  if record.is_typed() { return }
  span = record.span else return
  for minute in span.from..span.to { day[minute] = reading_of(record, minute) }
}

// The pace is scaled so that no two paces round to the same number. The times break ties, so the
// order in which records arrived makes no difference.
fn rank(record: Record, preference: Preference) -> (Bool, Int, Int, Int) {
  span = record.span else return (false, 0, 0, 0)
  pace = record.steps * minutes_a_day * minutes_a_day / span.minutes()
  (preference == :watch and record.source == :watch, pace, span.from, span.to)
}

pub fn timed_steps(records: [Record], preference: Preference) -> Int {
  claim if records is [only] {
    result == if is_timed_device(only) { only.steps } else { 0 }
  }

  day = readings(records, preference)
  proof a_lone_record_keeps_its_minutes(day, records)
  day.sum(reading => reading.steps)
}

spec fn is_timed_device(record: Record) -> Bool {
  not record.is_typed() and record.span is not none
}

proof fn a_lone_record_keeps_its_minutes(day: [Reading], records: [Record]) {
  require day.size == minutes_a_day
  require every minute in 0..minutes_a_day { is_one_reading(day[minute], records, minute) }
  claim if records is [only] {
    day.sum(reading => reading.steps) == if is_timed_device(only) { only.steps } else { 0 }
  }

  if records.size != 1 { return }
  only = records[0]
  if is_timed_device(only) {
    minutes_add_up(only)
    prove every minute in 0..minutes_a_day { day[minute].steps == only.steps_in(minute) }
    prove day.map(reading => reading.steps)
      == range_list(0, minutes_a_day).map(minute => only.steps_in(minute))
  } else {
    prove every reading in day { reading.steps == 0 }
  }
}

// A device's total for the day covers every minute of it. So it stands in for the other device
// records if it's higher, and is never added to them.
pub fn device_steps(records: [Record], preference: Preference = :higher) -> Int {
  claim result >= timed_steps(records, preference)
  claim every record in records {
    if is_device_total(record) { result >= record.steps }
  }

  claim result == timed_steps(records, preference)
    or any record in records { is_device_total(record) and result == record.steps }

  var steps = timed_steps(records, preference)
  for record in records {
    if is_device_total(record) { steps = max(steps, record.steps) }
  }

  steps
}

pub fn is_device_total(record: Record) -> Bool { not record.is_typed() and record.span is none }

pub fn typed_steps(records: [Record]) -> Int {
  records.sum(record => if record.is_typed() { Int(record.steps) } else { 0 })
}

// What the day earns until the organizer says otherwise. Typed steps are taken on trust.
pub fn counted_steps(records: [Record]) -> Int {
  // There's no cap. A record that has the day to itself earns every one of its steps.
  claim if records is [only] { result == only.steps }

  device_steps(records) + typed_steps(records)
}

// What the records come to if they're simply added up.
pub fn claimed_steps(records: [Record]) -> Int { records.sum(record => Int(record.steps)) }
