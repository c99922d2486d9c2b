// Chooses which of a day's overlapping records count. Each minute goes to one record at most, and a
// record is never cut to make room for a shorter one. Of those choices, the highest total wins.
import ./choice { Choice, is_among, stays_among }
import ./record { Record, Span }
import ./sweep { best_choice }

// The minutes that a counted record keeps.
pub type Part { pub readonly record: Record, pub readonly span: Span }
  claim @record.times().from <= @span.from and @span.to <= @record.times().to

pub fn Part.steps(self) -> Int { @record.steps_during(@span) }

pub spec fn are_apart(parts: [Part]) -> Bool {
  every later in 0..parts.size {
    every earlier in 0..later { parts[earlier].span.to <= parts[later].span.from }
  }
}

// Wherever one counted record has minutes within another's times, it's at least as long.
pub spec fn none_is_cut_for_a_shorter(parts: [Part]) -> Bool {
  every cut in parts {
    every other in parts {
      if other.span.from < cut.record.times().to and cut.record.times().from < other.span.to {
        cut.record.times().minutes() <= other.record.times().minutes()
      }
    }
  }
}

// Returns the counted records in order of time.
pub fn best_parts(records: [Record]) -> List<Part> {
  proved require every record in records { record.span is not none }
  claim every part in result { records.has(part.record) }
  claim are_apart(result) and none_is_cut_for_a_shorter(result)
  claim result.sum(part => part.steps()) == (best_choice(records)?.steps else 0)
  claim if records is [only] { result.sum(part => part.steps()) == only.steps } by {
    prove every record in records { is_among(Choice(none, record, record.times().from), records) }
  }

  parts_of(best_choice(records) else return [])
}

// Every choice that was allowed still is, so the best of them can't get worse.
pub proof fn more_records_never_count_less(fewer: [Record], more: [Record]) {
  require every record in more { record.span is not none }
  require every record in fewer { more.has(record) }
  claim if best_parts(fewer) returns before {
    if best_parts(more) returns after {
      before.sum(part => part.steps()) <= after.sum(part => part.steps())
    }
  }

  if best_choice(fewer) is some(best) { stays_among(best, fewer, more) }
}

fn parts_of(take choice: Choice) -> List<Part> {
  claim every records: List<Record> {
    if is_among(old choice, records) {
      every part in result { records.has(part.record) }
    }
  }

  claim are_apart(result) and none_is_cut_for_a_shorter(result)
  claim result.sum(part => part.steps()) == old choice.steps

  var parts = List<Part>(), to = choice.end()
  loop {
    invariant choice.from < to <= choice.end()
    invariant parts.sum(part => part.steps()) + choice.steps_before(to) == old choice.steps
    invariant none_is_cut_for_a_shorter(parts)

    // Where this record and a later one overlap, the one that kept the minutes is at least as long.
    invariant every part in parts {
      (times, later) = (choice.last.times(), part.record.times())
      to <= part.span.from
        and (if part.span.from < times.to { times.minutes() <= later.minutes() })
        and if later.from < to {
          later.minutes() <= times.minutes() and times.from < later.from
        }
    }

    invariant every records: List<Record> {
      if is_among(old choice, records) {
        is_among(choice, records) and every part in parts { records.has(part.record) }
      }
    }

    parts.push(Part { record: choice.last, span: Span { from: choice.from, to } })
    earlier = copy choice.earlier else return parts.reversed()
    to = min(earlier.end(), choice.from)
    choice = earlier.value
  }
}
