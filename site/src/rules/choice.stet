// The ways in which a day's overlapping records may be counted.
//
// A record that's at least as long as another can't lie strictly inside it. So a cut only takes
// minutes off a record's ends, and a choice is a series of records that take turns through the day.
import ./record { Minute, Record, Span }

// Whether the count may pass from one record to the next at this minute. If they overlap, the one
// that gives way is no longer than the other, and gives up all that they share.
pub fn may_hand_over(first: Span, next: Span, minute: Int) -> Bool {
  if minute == next.from {
    first.to <= minute or first.minutes() <= next.minutes()
  } else {
    minute == first.to and next.from < minute < next.to and next.minutes() <= first.minutes()
  }
}

// One allowed choice of records. The last of them counts from `from` to its end, and `earlier` has
// the minutes before that.
pub type Choice {
  pub readonly earlier: Frozen<Choice>?,
  pub readonly last: Record,
  pub readonly from: Minute,
  pub readonly steps: Size,
}
  claim @last.span is not none
  claim if @earlier is some(before) {
    before.from < @from
      and may_hand_over(before.last.times(), @last.times(), @from)
      and @steps == before.value.steps_before(@from) + @last.steps - @last.steps_before(@from)
  } else {
    @from == @last.times().from and @steps == @last.steps
  }

pub fn Choice.new(earlier: Choice?, last: Record, from: Minute) -> Choice {
  proved require last.span is not none
  proved require if earlier is some(before) {
    before.from < from and may_hand_over(before.last.times(), last.times(), from)
  } else {
    from == last.times().from
  }

  steps = (earlier?.steps_before(from) else 0) + last.steps - last.steps_before(from)
  Choice { earlier: earlier.map(choice => Frozen.of(choice)), last, from, steps }
}

pub fn Choice.end(self) -> Minute { @last.times().to }

// What's left if the last record is cut at this minute.
pub fn Choice.steps_before(self, minute: Int) -> Int {
  @steps - @last.steps + @last.steps_before(minute)
}

pub spec fn is_among(choice: Choice, records: [Record]) -> Bool {
  records.has(choice.last) and if choice.earlier is some(before) { is_among(before.value, records) }
}

pub proof fn stays_among(choice: Choice, fewer: [Record], more: [Record]) {
  require is_among(choice, fewer) and every record in fewer { more.has(record) }
  claim is_among(choice, more)

  if choice.earlier is some(before) { stays_among(before.value, fewer, more) }
}
