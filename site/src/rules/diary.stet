// One walker's days from the first of the challenge to the last, and what each of them scores.
import time { Date }
import ./challenge { Challenge, DayKey, Verdict }
import ./counting
import ./day { Day, Silence, is_recount, share_of }
import ./findings
import ./habits
import ./record { Record }

pub data Diary { key walker: Text, team: Text, days: List<Day>, scores: List<Int> }

pub fn Diary.score(self) -> Int { @scores.sum() }

pub fn diary_of(challenge: Challenge, walker: Str, team: Str) -> Diary {
  claim result.walker == walker and result.team == team
  claim result.days.all_distinct(day => day.date)
  claim result.days.size == challenge.period.dates().size
  claim every at, day in result.days { day.date == challenge.period.dates()[at] }
  claim every day in result.days {
    day.is_off == challenge.days_off.has(day.date)
      and has_just(day, on_date(records_of(challenge, walker), day.date))
  }

  claim every record in challenge.records {
    if record.walker == walker and challenge.counts(record.date) {
      any day in result.days { not day.is_off and day.records.has(record) }
    }
  }

  claim result.score() == result.days.sum(day => day.credit())

  // Nobody scores a step on a day off. What they sent in on one only scores elsewhere by a spread.
  claim every at, day in result.days {
    if challenge.days_off.has(day.date) {
      result.scores[at] == 0
        and (day.credit() == 0 or day.ruling is some(:repaired(:spread(_))))
        and day.standing_ruling is none
    }
  }

  // With no days off, a spread has all of the silence before it.
  claim if challenge.days_off.is_empty() {
    every day in result.days { day.room_before() == day.silence.days }
  }

  // However high a day is, it earns all that it counted unless a verdict on that very day recounts
  // it, or a standing ruling settles it.
  claim every day in result.days {
    day.is_off
      or day.credit() == day.counted()
      or day.standing_ruling is not none
      or any verdict in challenge.verdicts {
        verdict.walker == walker and verdict.date == day.date and is_recount(verdict.ruling)
      }
  }

  // A standing ruling never settles a high day, a reopened one, or one with a verdict of its own.
  claim every day in result.days {
    if day.standing_ruling is some(given) {
      challenge.standing_rulings.has(given)
        and given.is_for(walker)
        and day.is_settled()
        and not day.is_off
        and not day.is_silent()
        and habits.is_plausible(day, findings.usual_steps(result.days) else 8000)
        and not challenge.reopened.has(DayKey { walker, date: day.date })
        and not any verdict in challenge.verdicts { verdict.is_about(walker, day.date) }
    }
  }

  claim habits.are_settled_from(
    result.days,
    own_days(challenge, walker),
    walker,
    challenge.standing_rulings,
  )
  claim lands_on_its_own_days(result.scores, result.days)
  claim lands_nowhere_else(result.scores, result.days)

  // A day's verdict applies for as long as its records are the same, and any spread has room.
  claim every at, day in result.days {
    is_silence_before(result.days, at, day.silence.days)
      and knows_its_room(result.days, at, day)
      and (day.standing_ruling is not none
        or day.follows(
          challenge.verdicts.first_where(verdict => verdict.is_about(walker, day.date))
        ))
  }

  // No steps are moved to another day without a verdict that spreads them.
  claim every day in result.days {
    day.spread_days() == 1 or any verdict in challenge.verdicts {
      verdict.walker == walker
        and verdict.date == day.date
        and verdict.evidence == day.records
        and verdict.ruling is :repaired(:spread(days))
        and days == day.spread_days()
    }
  }

  days = habits.settle_all(own_days(challenge, walker), walker, challenge.standing_rulings)
  Diary { walker, team, scores: daily_scores(days), days }
}

// The days as their own records and verdicts leave them, before any standing ruling.
pub fn own_days(challenge: Challenge, walker: Str) -> List<Day> {
  claim know_their_silences(result)
  claim result.size == challenge.period.dates().size
  claim every at, day in result {
    day.date == challenge.period.dates()[at]
      and day.is_off == challenge.days_off.has(day.date)
      and has_just(day, on_date(records_of(challenge, walker), day.date))
      and is_ruled_by(
        day,
        challenge.verdicts.first_where(verdict => verdict.is_about(walker, day.date)),
        challenge.reopened.has(DayKey { walker, date: day.date }),
      )
  }

  verdicts = challenge.verdicts.filter(verdict => verdict.walker == walker)
  prove every date: Date {
    verdicts.first_where(given => given.date == date)
      == challenge.verdicts.first_where(verdict => verdict.is_about(walker, date))
  }

  reopened = challenge.reopened.filter(id => id.walker == walker).map(id => id.date)
  records = records_of(challenge, walker)
  days_of(challenge.period.dates(), challenge.days_off, records, verdicts, reopened)
}

// A day has just what was sent in for it, and counts all of that unless it's off.
spec fn has_just(day: Day, sent: [Record]) -> Bool {
  day.records == sent
    and day.merged == counting.counted_steps(day.records)
    and day.counted() == if day.is_off { 0 } else { day.merged }
}

spec fn is_ruled_by(day: Day, verdict: Verdict?, is_reopened: Bool) -> Bool {
  day.standing_ruling is none and day.follows(verdict) and day.is_reopened == is_reopened
}

// A day's credit is shared between itself and the silent days that it's spread over, which get
// nothing else. So a day that isn't spread scores its own credit. A day off shares out all that was
// sent in for it, and only its shares can fall on days off, where they score nothing.
pub spec fn lands_on_its_own_days(scores: [Int], days: [Day]) -> Bool {
  scores.size == days.size and every at, day in days {
    total = if day.is_off { day.merged } else { day.credit() }
    day.is_silent() or every on in at + 1 - day.spread_days()..=at {
      0 <= on
        and (on == at or days[on].is_silent())
        and (day.is_off or not days[on].is_off)
        and scores[on]
          == if days[on].is_off { 0 } else { share_of(total, day.spread_days(), at - on) }
    }
  }
}

// A silent day that no spread reaches scores nothing.
pub spec fn lands_nowhere_else(scores: [Int], days: [Day]) -> Bool {
  every on, day in days {
    if day.is_silent() and scores[on] != 0 {
      any at in on + 1..days.size {
        not days[at].is_silent() and at - days[at].spread_days() < on
      }
    }
  }
}

// Each day knows just how long the silence before it was, and no spread reaches past its room.
spec fn know_their_silences(days: [Day]) -> Bool {
  every at, day in days {
    is_silence_before(days, at, day.silence.days)
      and knows_its_room(days, at, day)
      and day.spread_days() <= day.room_before() + 1
      and if day.is_silent() { day.credit() == 0 and day.merged == 0 }
  }
}

// A spread stops at a day off. One from a day off doesn't, so it has to know which they are.
spec fn knows_its_room(days: [Day], at: Int, day: Day) -> Bool {
  if not day.is_off { return is_room_before(days, at, day.room_before()) }
  day.room_before() == day.silence.days and has_its_days_off(day.silence, days, at)
}

spec fn has_its_days_off(silence: Silence, days: [Day], at: Int) -> Bool {
  every on in at - silence.days..at { silence.days_off.has(at - on) == days[on].is_off }
}

spec fn is_silence_before(days: [Day], at: Int, length: Int) -> Bool {
  first = at - length
  0 <= first
    and (first == 0 or not days[first - 1].is_silent())
    and every on in first..at { days[on].is_silent() }
}

spec fn is_room_before(days: [Day], at: Int, length: Int) -> Bool {
  first = at - length
  0 <= first
    and (first == 0 or not can_take_a_share(days[first - 1]))
    and every on in first..at { can_take_a_share(days[on]) }
}

spec fn can_take_a_share(day: Day) -> Bool { day.is_silent() and not day.is_off }

pub fn records_of(challenge: Challenge, walker: Str) -> List<Record> {
  claim every record: Record {
    result.count_of(record)
      == if record.walker == walker { challenge.records.count_of(record) } else { 0 }
  }

  challenge.records.filter(record => record.walker == walker)
}

pub fn on_date(records: [Record], date: Date) -> List<Record> {
  claim every record: Record {
    result.count_of(record) == if record.date == date { records.count_of(record) } else { 0 }
  }

  records.filter(record => record.date == date)
}

fn days_of(
  dates: [Date],
  days_off: [Date],
  records: [Record],
  verdicts: [Verdict],
  reopened: [Date],
) -> List<Day> {
  claim know_their_silences(result)
  claim result.size == dates.size
  claim every at, day in result {
    is_made_from(day, dates[at], days_off, records, verdicts, reopened)
  }

  var days = List<Day>(), silence = Silence()
  for at, date in dates {
    invariant days.size == at

    // Each day so far has just its own date's records and verdict.
    invariant every done, day in days {
      is_made_from(day, dates[done], days_off, records, verdicts, reopened)
    }

    invariant know_their_silences(days) and is_silence_before(days, days.size, silence.days)
    invariant has_its_days_off(silence, days, days.size)

    day = Day(
      date,
      on_date(records, date),
      silence: silence,
      verdict: copy verdicts.first_where(given => given.date == date),
      is_off: days_off.has(date),
      is_reopened: reopened.has(date),
    )

    silence = if day.is_silent() { silence.a_day_longer(day.is_off) } else { Silence() }
    days.push(day)
  }

  days
}

spec fn is_made_from(
  day: Day,
  date: Date,
  days_off: [Date],
  records: [Record],
  verdicts: [Verdict],
  reopened: [Date],
) -> Bool {
  day.date == date
    and day.is_off == days_off.has(date)
    and has_just(day, on_date(records, date))
    and is_ruled_by(day, verdicts.first_where(given => given.date == date), reopened.has(date))
}

// Puts each day's credit on the days where it belongs. Spreading never changes the total.
fn daily_scores(days: [Day]) -> List<Int> {
  proved require know_their_silences(days)
  claim lands_on_its_own_days(result, days)
  claim lands_nowhere_else(result, days)
  claim result.sum() == days.sum(day => day.credit())

  var scores = List<Int>()
  for at, day in days {
    invariant lands_on_its_own_days(scores, days[..at])
    invariant lands_nowhere_else(scores, days[..at])

    var earned: List<Int> = [day.credit()]
    if day.ruling is some(:repaired(:spread(over))) { earned = day.shares_if(over) }
    scores.push(0)
    add_to_end(edit scores, earned)
  }

  scores
}

fn add_to_end(edit scores: List<Int>, amounts: [Int]) {
  require amounts.size <= scores.size
  claim scores.size == old scores.size
  claim scores.sum() == old scores.sum() + amounts.sum()
  claim every at, score in scores {
    back = scores.size - at
    score == (old scores)[at] + if back <= amounts.size { amounts[amounts.size - back] } else { 0 }
  }

  start = scores.size - amounts.size
  for at, amount in amounts { scores[start + at] += amount }
}
