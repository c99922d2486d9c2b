// Follows a day's steps from its minutes to its count. This file is only a proof.
import ./counting { counted_steps, timed_parts }
import ./overlaps { Part, are_apart }
import ./record { Record, minutes_a_day }

// What the counted parts earn in one minute.
spec fn earned_in(parts: [Part], minute: Int) -> Int { parts.sum(part => kept_in(part, minute)) }

spec fn kept_in(part: Part, minute: Int) -> Int {
  if part.span.from <= minute < part.span.to { part.record.steps_in(minute) } else { 0 }
}

// Beside its typed steps, a day counts what its minutes earn, or else one device's higher total. A
// minute earns what one device measured in it, or nothing.
pub proof fn no_minute_earns_twice(records: [Record]) {
  require timed_parts(records) returns _

  spec parts = timed_parts(records)
  spec by_minutes = range_list(0, minutes_a_day).sum(minute => earned_in(parts, minute))
  spec typed = records.filter(record => record.source == :hand).sum(record => Int(record.steps))

  claim if counted_steps(records) returns counted {
    counted == typed + by_minutes or any record in records {
      record.source != :hand
        and record.span is none
        and record.steps > by_minutes
        and counted == typed + record.steps
    }
  }

  claim every minute in 0..minutes_a_day {
    earned_in(parts, minute) == 0 or any record in records {
      record.source != :hand and earned_in(parts, minute) == record.steps_in(minute)
    }
  }

  add_up_by_minutes(parts)
  prove every minute in 0..minutes_a_day {
    earned_in(parts, minute) == 0
      or any part in parts { earned_in(parts, minute) == part.record.steps_in(minute) }
  } by {
    one_part_earns(parts, minute)
  }
}

proof fn add_up_by_minutes(parts: [Part]) {
  claim parts.sum(part => part.steps())
    == range_list(0, minutes_a_day).sum(minute => earned_in(parts, minute))

  prove every part in parts {
    part.steps() == range_list(0, minutes_a_day).sum(minute => kept_in(part, minute))
  } by {
    kept_before(part, minutes_a_day)
  }

  sum_by_rows_or_columns(
    parts,
    range_list(0, minutes_a_day),
    (part, minute) => kept_in(part, minute),
    part => part.steps(),
    minute => earned_in(parts, minute),
  )
}

proof fn kept_before(part: Part, end: Int) {
  require 0 <= end <= minutes_a_day
  claim range_list(0, end).sum(minute => kept_in(part, minute))
    == part.record.steps_before(end.clamp(part.span.from, part.span.to))
      - part.record.steps_before(part.span.from)

  if end > 0 { kept_before(part, end - 1) }
}

proof fn one_part_earns(parts: [Part], minute: Int) {
  require are_apart(parts) and 0 <= minute < minutes_a_day
  claim earned_in(parts, minute) == 0 or any part in parts {
    part.span.from <= minute < part.span.to
      and earned_in(parts, minute) == part.record.steps_in(minute)
  }

  if parts.size > 0 { one_part_earns(parts[..parts.size - 1], minute) }
}

// Merging can only take doubled steps away. It never makes any up.
pub proof fn no_day_counts_more_than_was_sent_in(records: [Record]) {
  require timed_parts(records) returns _
  claim if counted_steps(records) returns counted {
    counted <= records.sum(record => Int(record.steps))
  }

  no_minute_earns_twice(records)
  minutes_earn_no_more_than_was_measured(records)
  kinds_add_up(records)
}

proof fn minutes_earn_no_more_than_was_measured(records: [Record]) {
  require timed_parts(records) returns _

  spec parts = timed_parts(records)
  spec minutes = range_list(0, minutes_a_day)
  claim minutes.sum(minute => earned_in(parts, minute)) <= records.sum(measured)

  no_minute_earns_twice(records)
  sum_le(
    minutes,
    minute => earned_in(parts, minute),
    minute => records.sum(record => measured_in(record, minute)),
  )
  prove every record in records {
    measured(record) == minutes.sum(minute => measured_in(record, minute))
  } by {
    measured_before(record, minutes_a_day)
  }

  sum_by_rows_or_columns(
    records,
    minutes,
    (record, minute) => measured_in(record, minute),
    measured,
    minute => records.sum(record => measured_in(record, minute)),
  )
}

proof fn measured_before(record: Record, end: Int) {
  require 0 <= end <= minutes_a_day
  claim range_list(0, end).sum(minute => measured_in(record, minute))
    == if record.source == :hand { 0 } else { record.steps_before(end) }

  if end > 0 { measured_before(record, end - 1) }
}

proof fn kinds_add_up(records: [Record]) {
  spec by_devices = records.sum(record => Int(record.steps))
    - records.filter(record => record.source == :hand).sum(record => Int(record.steps))
  claim 0 <= records.sum(measured) <= by_devices
  claim every record in records { record.source == :hand or record.steps <= by_devices }

  if records.size > 0 { kinds_add_up(records[..records.size - 1]) }
}

spec fn measured_in(record: Record, minute: Int) -> Int {
  if record.source == :hand { 0 } else { record.steps_in(minute) }
}

spec fn measured(record: Record) -> Int {
  if record.source == :hand or record.span is none { 0 } else { record.steps }
}
