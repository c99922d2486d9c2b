// A record is one thing that a phone, a watch or a person reported.
import json { Json }
import time { Date }

pub const minutes_a_day = 1440

// The limit is far beyond any real day, so that a typing slip gets in and can be explained.
pub type Steps = Int where 0 <= it <= 9_999_999, "Enter a count from 0 to 9,999,999."
pub type Minute = Int where 0 <= it <= minutes_a_day

pub table Source | label: Str {
  watch          | "Watch"
  phone          | "Phone"
  hand           | "By hand"
}

pub Source is Json

// The minutes from `from` up to, but not including, `to`.
pub data Span { from: Minute, to: Minute } where from < to
pub Span is Json

pub fn Span.minutes(self) -> Int { @to - @from }

// A record with no span is a total for its day.
pub data Record {
  walker: Text,
  date: Date,
  source: Source,
  steps: Steps,
  span: Span? = none,
  note: Text = "",
}

pub Record is Json

pub fn Record.is_typed(self) -> Bool { @source == :hand }

// A record with no times is a record of the whole day.
pub fn Record.times(self) -> Span { @span else Span { from: 0, to: minutes_a_day } }

pub fn Record.covers(self, minute: Int) -> Bool {
  @span is some(span) and span.from <= minute < span.to
}

// A record's steps are taken to fall evenly over its minutes.
pub fn Record.steps_in(self, minute: Int) -> Int {
  claim result >= 0
  claim if @span is some(span) and span.from <= minute < span.to {
    @steps / span.minutes() <= result <= @steps / span.minutes() + 1
  } else {
    result == 0
  }

  @steps_before(minute + 1) - @steps_before(minute)
}

pub fn Record.steps_during(self, span: Span) -> Int {
  claim result == range_list(span.from, span.to).sum(minute => @steps_in(minute)) by {
    minutes_add_up(self, span.from, span.to)
  }

  claim if @span is some(own) and span.from <= own.from and own.to <= span.to { result == @steps }

  @steps_before(span.to) - @steps_before(span.from)
}

// What the record says of these minutes alone, if its times include any of them.
pub fn Record.trimmed_to(self, limits: Span) -> Record? {
  own = try @span
  (from, to) = (max(own.from, limits.from), min(own.to, limits.to))
  if from >= to { return none }
  Record { ..self, span: Span { from, to }, steps: @steps_during(limits) }
}

pub fn Record.steps_before(self, minute: Int) -> Steps {
  span = @span else return 0
  if minute <= span.from { return 0 }
  if minute >= span.to { return @steps }
  @steps * (minute - span.from) / span.minutes()
}

// Cutting a record into minutes neither loses a step nor makes one up.
proof fn minutes_add_up(record: Record, from: Minute, to: Minute) {
  require from <= to
  claim range_list(from, to).sum(minute => record.steps_in(minute))
    == record.steps_before(to) - record.steps_before(from)

  if from < to { minutes_add_up(record, from, to - 1) }
}

// As in 08:05. The end of the day is 24:00.
pub fn clock_text(minute: Int) -> Text { "{(minute / 60).zero_pad(2)}:{(minute % 60).zero_pad(2)}" }
