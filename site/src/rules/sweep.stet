// Finds the choice of records with the highest total, in one pass through the day.
import ./choice { Choice, is_among, may_hand_over }
import ./record { Minute, Record }

// Goes through the minutes at which a record starts or ends. Sorting settles ties, so the order in
// which records arrived makes no difference.
pub fn best_choice(records: [Record]) -> Choice? {
  proved require every record in records { record.span is not none }
  claim if result is some(best) { is_among(best, records) }
  claim every choice: Choice {
    if is_among(choice, records) { choice.steps <= (result?.steps else 0) }
  }

  sorted = records.sorted_by(
    record => (record.times().from, record.times().to, record.steps, Int(record.source))
  )

  var sweep = Sweep {}
  edges = edges_of(records)
  for at, minute in edges {
    invariant sweep.now == if at == 0 { 0 } else { edges[at - 1] + 1 }
    invariant sweep.is_among(records)
    invariant every choice: Choice {
      if is_among(choice, records) { sweep.matches(choice) }
    }

    starting = starting_at(minute, sorted)
    next = sweep.advanced(minute, starting)
    prove every choice: Choice {
      if is_among(choice, records) { next.matches(choice) }
    } by {
      keeps_matching(sweep, next, starting, records, choice)
    }

    sweep = next
  }

  sweep.finished
}

fn starting_at(minute: Minute, sorted: [Record]) -> [Record] {
  proved require every later in 0..sorted.size {
    every earlier in 0..later { sorted[earlier].times().from <= sorted[later].times().from }
  }

  claim every record in result { sorted.has(record) and record.times().from == minute }
  claim every record in sorted {
    if record.times().from == minute { result.has(record) }
  }

  first = sorted.partition_point(record => record.times().from < minute)
  sorted[first..sorted.partition_point(record => record.times().from <= minute)]
}

fn edges_of(records: [Record]) -> List<Minute> {
  claim every later in 0..result.size {
    every earlier in 0..later { result[earlier] < result[later] }
  }

  claim every record in records {
    result.has(record.times().from) and result.has(record.times().to)
  }

  var edges = Set<Minute>()
  for record in records {
    edges.add(record.times().from)
    edges.add(record.times().to)
  }

  edges.keys().sorted()
}

// For the minutes before `now`: the best choice whose records have all ended, and the best that
// leads to each record that hasn't.
type Sweep { now: Int = 0, finished: Choice? = none, running: List<Choice> = [] }
  claim if @finished is some(choice) { choice.end() < @now }
  claim every choice in @running { choice.from < @now <= choice.end() }

fn Sweep.advanced(self, minute: Minute, starting: [Record]) -> Sweep {
  proved require @now <= minute and every choice in @running { minute <= choice.end() }
  proved require every record in starting {
    record.span is not none and record.times().from == minute
  }

  claim result.now == minute + 1 and @leads_to(result, starting)
  claim every records: List<Record> {
    if @is_among(records) and every record in starting { records.has(record) } {
      result.is_among(records)
    }
  }

  ending = @running.filter(choice => choice.end() == minute)
  going_on = @running.filter(choice => choice.end() > minute)
  finished = best_of(@finished, ending)
  continued = going_on.map(choice => improved(choice, ending, minute))
  begun = starting.map(record => improved(Choice(finished, record, minute), going_on, minute))
  prove every records: List<Record> {
    if @is_among(records) and every record in starting { records.has(record) } {
      every choice in continued + begun { is_among(choice, records) }
    }
  } by {
    prove every choice in continued { is_among(choice, records) }
    prove every choice in begun { is_among(choice, records) }
  }

  prove every kept in going_on { @offers(continued, kept.last, kept.steps, minute) }
  prove every record in starting {
    @offers(begun, record, (finished?.steps else 0) + record.steps, minute)
  }

  Sweep { now: minute + 1, finished, running: continued + begun }
}

// A tie goes to the newer choice, so that a record isn't left out for nothing.
fn best_of(take best: Choice?, newer: [Choice]) -> Choice? {
  claim result == old best or any choice in newer { result == choice }
  claim (result?.steps else 0) >= ((old best)?.steps else 0)
  claim every choice in newer { choice.steps <= (result?.steps else 0) }

  for choice in newer {
    if choice.steps >= (best?.steps else 0) { best = choice }
  }

  best
}

// Lets one of the others have the time before this minute, if it may and it earns more there.
fn improved(take choice: Choice, others: [Choice], minute: Minute) -> Choice {
  proved require every other in others { other.from < minute }
  claim result.last == old choice.last and result.steps >= old choice.steps
  claim result == old choice
    or (result.from == minute and result.earlier is some(before) and others.has(before.value))
  claim is_unbeaten(result, others, minute)

  for other in others {
    if may_hand_over(other.last.times(), choice.last.times(), minute)
        and other.steps_before(minute) > choice.steps_before(minute) {
      choice = Choice(other, choice.last, minute)
    }
  }

  choice
}

// The rest of this file proves that the sweep misses no better choice.

spec fn Sweep.is_among(self, records: [Record]) -> Bool {
  (if @finished is some(choice) { is_among(choice, records) })
    and every choice in @running { is_among(choice, records) }
}

// The sweep holds a choice that's as good as this one, unless it hasn't reached this one yet.
spec fn Sweep.matches(self, choice: Choice) -> Bool {
  if choice.end() < @now {
    choice.steps <= (@finished?.steps else 0)
  } else {
    @now <= choice.from
      or any kept in @running { kept.last == choice.last and choice.steps <= kept.steps }
  }
}

// A step of the sweep loses no choice, takes in each record that starts, and tries each hand-over.
spec fn Sweep.leads_to(self, next: Sweep, starting: [Record]) -> Bool {
  minute = next.now - 1
  finished = next.finished?.steps else 0
  (@finished?.steps else 0) <= finished
    and (every kept in @running {
      if kept.end() == minute {
        kept.steps <= finished
      } else {
        @offers(next.running, kept.last, kept.steps, minute)
      }
    })
    and every record in starting {
      @offers(next.running, record, finished + record.steps, minute)
    }
}

// One of `running` ends with `last`, has at least these steps, and can't gain by a hand-over.
spec fn Sweep.offers(self, running: [Choice], last: Record, steps: Int, minute: Int) -> Bool {
  any best in running {
    best.last == last and steps <= best.steps and is_unbeaten(best, @running, minute)
  }
}

spec fn is_unbeaten(choice: Choice, others: [Choice], minute: Int) -> Bool {
  every other in others {
    if may_hand_over(other.last.times(), choice.last.times(), minute) {
      other.steps_before(minute) <= choice.steps_before(minute)
    }
  }
}

// A choice whose last record takes over at this very minute builds on an earlier one, which the
// sweep already matched.
proof fn keeps_matching(
  sweep: Sweep,
  next: Sweep,
  starting: [Record],
  records: [Record],
  choice: Choice,
) {
  spec minute = next.now - 1

  require sweep.now <= minute and sweep.leads_to(next, starting) and is_among(choice, records)
  require every other: Choice {
    if is_among(other, records) { sweep.matches(other) }
  }

  require every record in records {
    not (sweep.now <= record.times().from < minute)
      and not (sweep.now <= record.times().to < minute)
      and if record.times().from == minute { starting.has(record) }
  }

  claim next.matches(choice)

  prove sweep.matches(choice)
  if choice.from != minute { return }
  before = choice.earlier else return
  prove sweep.matches(Choice(none, choice.last, choice.last.times().from))
  prove sweep.offers(next.running, choice.last, 0, minute)
}
