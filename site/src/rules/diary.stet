// One walker's days from the first of the challenge to the last, and what each of them scores.
import time { Date }
import ./challenge { Challenge, Verdict }
import ./counting
import ./day { Day, is_recount }
import ./record { Record }

pub data Diary { key walker: Text, team: Text, days: List<Day>, scores: List<Int> }

pub fn Diary.score(self) -> Int { @scores.sum() }

pub fn diary_of(challenge: Challenge, walker: Str, team: Str) -> Diary {
  claim result.days.size == challenge.period.dates().size
  claim every at, day in result.days { day.date == challenge.period.dates()[at] }
  claim every day in result.days {
    day.records == on_date(records_of(challenge, walker), day.date)
      and day.counted == counting.counted_steps(day.records)
  }

  claim result.score() == result.days.sum(day => day.credit())

  // However high a day is, it earns all that it counted unless a verdict on that very day recounts
  // it.
  claim every day in result.days {
    day.credit() == day.counted or any verdict in challenge.verdicts {
      verdict.walker == walker and verdict.date == day.date and is_recount(verdict.ruling)
    }
  }

  verdicts = challenge.verdicts.filter(verdict => verdict.walker == walker)
  days = days_of(challenge.period.dates(), records_of(challenge, walker), verdicts)
  Diary { walker, team, scores: daily_scores(days), days }
}

fn records_of(challenge: Challenge, walker: Str) -> List<Record> {
  challenge.records.filter(record => record.walker == walker)
}

fn on_date(records: [Record], date: Date) -> List<Record> {
  records.filter(record => record.date == date)
}

fn days_of(dates: [Date], records: [Record], verdicts: [Verdict]) -> List<Day> {
  var days = List<Day>(), silent_before: Size = 0
  for date in dates {
    verdict = copy verdicts.first_where(given => given.date == date)
    day = Day(date, on_date(records, date), silent_before, verdict)
    silent_before = if day.is_silent() { silent_before + 1 } else { 0 }
    days.push(day)
  }

  days
}

// Puts each day's credit on the days where it belongs. Spreading never changes the total.
fn daily_scores(days: [Day]) -> List<Int> {
  proved require every at, day in days { day.spread_days() <= at + 1 }
  claim result.size == days.size
  claim result.sum() == days.sum(day => day.credit())

  var scores = List<Int>()
  for day in days {
    scores.push(0)
    add_to_end(edit scores, shares(day.credit(), day.spread_days()))
  }

  scores
}

fn add_to_end(edit scores: List<Int>, amounts: [Int]) {
  require amounts.size <= scores.size
  claim scores.size == old scores.size
  claim scores.sum() == old scores.sum() + amounts.sum()

  start = scores.size - amounts.size
  for at, amount in amounts { scores[start + at] += amount }
}

// Splits a total as evenly as whole steps allow. The last days get the odd steps.
pub fn shares(total: Size, days: Int) -> List<Int> {
  require days >= 1
  claim result.size == days
  claim result.sum() == total
  claim every share in result { total / days <= share <= total / days + 1 }

  odd_steps = total % days
  List.filled(days - odd_steps, total / days) + List.filled(odd_steps, total / days + 1)
}
