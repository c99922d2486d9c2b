// Chooses which of a day's overlapping records count. Each minute goes to one record at most, and a
// record is never cut to make room for a shorter one. Of those choices, the highest total wins.
//
// A record that's at least as long as another can't lie strictly inside it. So a cut only takes
// minutes off a record's ends, and a choice is a series of records that take turns through the day.
import ./record { Minute, Record, Span }

// The minutes that a counted record keeps.
pub data Part { record: Record, span: Span }

pub fn Part.steps(self) -> Int { @record.steps_during(@span) }

// Whether the count may pass from one record to the next at this minute.
fn may_hand_over(first: Span, next: Span, minute: Int) -> Bool {
  if minute == next.from {
    first.to <= minute or first.minutes() <= next.minutes()
  } else {
    minute == first.to and next.from < minute < next.to and next.minutes() <= first.minutes()
  }
}

// One allowed choice of records. The last of them counts from `from` to its end, and `earlier` has
// the minutes before that.
type Choice { earlier: Frozen<Choice>?, last: Record, from: Minute, steps: Int }

fn Choice.new(earlier: Choice?, last: Record, from: Minute) -> Choice {
  steps = (earlier?.steps_before(from) else 0) + last.steps - last.steps_before(from)
  Choice { earlier: earlier.map(choice => Frozen.of(choice)), last, from, steps }
}

fn Choice.end(self) -> Minute { @last.times().to }

// What's left if the last record is cut at this minute.
fn Choice.steps_before(self, minute: Int) -> Int {
  @steps - @last.steps + @last.steps_before(minute)
}

// Returns the counted records in order of time.
pub fn best_parts(records: [Record]) -> List<Part> { parts_of(best_choice(records) else return []) }

fn parts_of(take choice: Choice) -> List<Part> {
  var parts = List<Part>(), to = choice.end()
  loop {
    parts.push(Part { record: choice.last, span: Span { from: choice.from, to } })
    earlier = copy choice.earlier else return parts.reversed()
    to = min(earlier.end(), choice.from)
    choice = earlier.value
  }
}

// Goes through the minutes at which a record starts or ends. Sorting settles ties, so the order in
// which records arrived makes no difference.
fn best_choice(records: [Record]) -> Choice? {
  sorted = records.sorted_by(
    record => (record.times().from, record.times().to, record.steps, Int(record.source))
  )

  var sweep = Sweep {}
  for minute in edges_of(records) {
    first = sorted.partition_point(record => record.times().from < minute)
    end = sorted.partition_point(record => record.times().from <= minute)
    sweep = sweep.advanced(minute, sorted[first..end])
  }

  sweep.finished
}

fn edges_of(records: [Record]) -> List<Minute> {
  var edges = Set<Minute>()
  for record in records {
    edges.add(record.times().from)
    edges.add(record.times().to)
  }

  edges.keys().sorted()
}

// The best choice whose records have all ended, and the best that leads to each record that hasn't.
type Sweep { finished: Choice? = none, running: List<Choice> = [] }

fn Sweep.advanced(self, minute: Minute, starting: [Record]) -> Sweep {
  ending = @running.filter(choice => choice.end() == minute)
  going_on = @running.filter(choice => choice.end() > minute)
  finished = best_of(@finished, ending)
  running = going_on.map(choice => improved(choice, ending, minute))
    + starting.map(record => improved(Choice(finished, record, minute), going_on, minute))
  Sweep { finished, running }
}

// A tie goes to the newer choice, so that a record isn't left out for nothing.
fn best_of(take best: Choice?, newer: [Choice]) -> Choice? {
  for choice in newer {
    if choice.steps >= (best?.steps else 0) { best = choice }
  }

  best
}

// Lets one of the others have the time before this minute, if it may and it earns more there.
fn improved(take choice: Choice, others: [Choice], minute: Minute) -> Choice {
  for other in others {
    if may_hand_over(other.last.times(), choice.last.times(), minute)
        and other.steps_before(minute) > choice.steps_before(minute) {
      choice = Choice(other, choice.last, minute)
    }
  }

  choice
}
