// Proves that merging only ever costs a walker steps where their records overlap.
import ./choice { Choice, is_among }
import ./counting { counted_steps, timed_steps }
import ./minutes
import ./record { Record }

// No two device records share a minute. One with no times has every minute of the day.
pub spec fn none_overlap(records: [Record]) -> Bool {
  every later in 0..records.size {
    every earlier in 0..later {
      (first, second) = (records[earlier], records[later])
      first.source == :hand
        or second.source == :hand
        or first.times().to <= second.times().from
        or second.times().to <= first.times().from
    }
  }
}

// However many they are, however high, and in whatever order they came.
pub proof fn records_that_dont_overlap_count_in_full(records: [Record]) {
  require none_overlap(records) and counting.timed_parts(records) returns _
  claim if counted_steps(records) returns counted {
    counted == records.sum(record => Int(record.steps))
  }

  minutes.no_day_counts_more_than_was_sent_in(records)
  spec timed = records.filter(counting.is_timed_device)
  spec in_order = timed.sorted_by(record => record.times().from)
  prove none_overlap(timed)
  prove none_overlap(in_order)
  taking_turns(in_order, timed)
  prove timed_steps(records) >= timed.sum(record => Int(record.steps))
  a_total_stands_alone(records)
}

proof fn a_total_stands_alone(records: [Record]) {
  require none_overlap(records)

  spec by_devices = records.sum(record => Int(record.steps))
    - records.filter(record => record.source == :hand).sum(record => Int(record.steps))
  claim if every record in records { record.source == :hand } { by_devices == 0 }
  claim every record in records {
    if counting.is_device_total(record) { by_devices == record.steps }
  }

  claim if not any record in records { counting.is_device_total(record) } {
    by_devices == records.filter(counting.is_timed_device).sum(record => Int(record.steps))
  }

  if records.size > 0 { a_total_stands_alone(records[..records.size - 1]) }
}

// Records that follow one another make a choice in which each counts whole.
proof fn taking_turns(series: [Record], records: [Record]) {
  require every record in series { records.has(record) and record.span is not none }
  require every at in 1..series.size { series[at - 1].times().to <= series[at].times().from }
  claim series.is_empty() or any choice: Choice { counts_whole(choice, series, records) }

  last = series.last() else return
  earlier = series[..series.size - 1]
  if earlier.is_empty() {
    prove counts_whole(Choice(none, last, last.times().from), series, records)
    return
  }

  taking_turns(earlier, records)
  prove every before: Choice {
    if counts_whole(before, earlier, records) {
      any choice: Choice { counts_whole(choice, series, records) }
    }
  } by {
    prove counts_whole(Choice(before, last, last.times().from), series, records)
  }
}

// The bound shows that one more record can be added without overflowing.
spec fn counts_whole(choice: Choice, series: [Record], records: [Record]) -> Bool {
  is_among(choice, records)
    and series.last() == choice.last
    and choice.from == choice.last.times().from
    and choice.steps == series.sum(record => Int(record.steps))
    and choice.steps <= choice.end() * 9_999_999
}
