// A challenge is everything that the page saves. Scores and cases are worked out from it.
import json { Json }
import time { Date }
import ./record { Record }

pub const max_days = 92
pub const max_spread_days = 7

pub type SpreadDays = Int where 2 <= it <= max_spread_days

// A count for a whole day. The limit only keeps a team's total from overflowing.
pub type DayCount = Int where 0 <= it <= 1_000_000_000_000

// A spread covers its own day and the ones just before it.
pub type Repair = recount(steps: DayCount) | spread(days: SpreadDays)
pub Repair is Json

// `agreed` is a count that the organizer entered after asking the walker.
pub type Ruling = accepted | asked | repaired(Repair) | agreed(steps: DayCount)
pub Ruling is Json

pub data DayKey { walker: Text, date: Date }
pub DayKey is Json

// `evidence` is the day's records as the organizer saw them.
pub data Verdict { walker: Text, date: Date, evidence: List<Record>, ruling: Ruling }
pub Verdict is Json

pub fn Verdict.is_about(self, walker: Str, date: Date) -> Bool {
  @walker == walker and @date == date
}

pub type Habit = two_devices | typed_copies
pub Habit is Json

// Whether a habit's days are accepted, or take their repairs.
pub type Stance = accept | repair
pub Stance is Json

// One with no walker is for everyone, including those who join later.
pub data StandingRuling { habit: Habit, walker: Text?, stance: Stance }
pub StandingRuling is Json

pub fn StandingRuling.is_for(self, walker: Str) -> Bool {
  own = @walker else return true
  own == walker
}

pub fn StandingRuling.replaces(self, other: StandingRuling) -> Bool {
  @habit == other.habit and @walker == other.walker
}

pub data Period { first: Date, last: Date }
  where 0 <= last.day_number() - first.day_number() < max_days

pub Period is Json

pub fn Period.between(first: Date, last: Date) -> Period? {
  if not (0 <= last.day_number() - first.day_number() < max_days) { return none }
  Period { first, last }
}

pub fn Period.has(self, date: Date) -> Bool { @first <= date and date <= @last }

pub fn Period.dates(self) -> List<Date> {
  claim every date: Date {
    result.has(date) == (@first.day_number() <= date.day_number() <= @last.day_number())
  }

  claim result.size >= 1
  claim every at, date in result { date.day_number() == @first.day_number() + at }

  @first.through(@last)
}

pub fn Period.has_a_day_besides(self, days_off: [Date]) -> Bool {
  @dates().any(date => not days_off.has(date))
}

pub data Challenge {
  name: Text,
  period: Period,
  // The dates on which nobody scores, in order. Their records and verdicts are kept.
  days_off: List<Date> = [],
  team_of: Map<Text, Text> = Map(),
  records: List<Record> = [],
  verdicts: List<Verdict> = [],
  // The days that the organizer has reopened, and hasn't decided since.
  reopened: List<DayKey> = [],
  standing_rulings: List<StandingRuling> = [],
  is_sample: Bool = false,
}

pub Challenge is Json

pub spec fn Challenge.counts(self, date: Date) -> Bool {
  @period.dates().has(date) and not @days_off.has(date)
}

pub spec fn Challenge.has_a_team_for_all(self) -> Bool {
  every record in @records { @team_of.has(record.walker) }
}

// The days off lie within the dates, once each and in order, and leave a day that counts.
pub spec fn Challenge.has_sound_days_off(self) -> Bool {
  @days_off == @period.dates().filter(date => @days_off.has(date))
    and any date in @period.dates() { not @days_off.has(date) }
}

// For each habit, there's one ruling at most for each walker, and one for everyone.
pub spec fn Challenge.has_no_rival_rulings(self) -> Bool {
  @standing_rulings.all_distinct(given => (given.habit, given.walker))
}

// Days off outside the dates are dropped. If no day would count, nothing changes.
pub fn Challenge.set_details(edit self, name: Str, period: Period, days_off: [Date]) {
  claim if old @has_sound_days_off() { @has_sound_days_off() }

  if not period.has_a_day_besides(days_off) { return }
  (@name, @period) = (name, period)
  @days_off = period.dates().filter(date => days_off.has(date))
}

// A verdict replaces any earlier one on its day. It never touches a record, so it can always be
// taken back. Asking the walker decides nothing yet, so a reopened day stays reopened.
pub fn Challenge.decide(edit self, verdict: Verdict) {
  claim identical(self, Challenge { ..old self, verdicts: @verdicts, reopened: @reopened })
  claim @verdicts.filter(given => given.is_about(verdict.walker, verdict.date)) == [verdict]

  @verdicts.retain(given => not given.is_about(verdict.walker, verdict.date))
  @verdicts.push(verdict)
  if verdict.ruling is not :asked {
    @reopened.retain(id => id != DayKey { walker: verdict.walker, date: verdict.date })
  }
}

// This also stops the wait for a walker's answer. That day wasn't settled, so it goes back to what
// it was before she asked.
pub fn Challenge.reopen(edit self, walker: Str, date: Date) {
  claim identical(self, Challenge { ..old self, verdicts: @verdicts, reopened: @reopened })
  claim @verdicts == (old @verdicts).filter(verdict => not verdict.is_about(walker, date))

  id = DayKey { walker, date }
  is_waiting = @verdicts.any(verdict => verdict.is_about(walker, date) and verdict.ruling is :asked)
  if not is_waiting and not @reopened.has(id) { @reopened.push(id) }
  @verdicts.retain(verdict => not verdict.is_about(walker, date))
}
