// Says which days a standing ruling settles, and with what verdict.
import ./challenge { Habit, Ruling, StandingRuling }
import ./day { Day }
import ./findings { Explanation, Finding }

pub table habit_of(explanation: Explanation) -> Habit? {
  :overlap(_)            => :two_devices
  :copied_from_device(_) => :typed_copies
  else                   => none
}

// One walker's days, with the standing rulings applied.
pub fn settle_all(take days: List<Day>, walker: Str, rulings: [StandingRuling]) -> List<Day> {
  if not rulings.any(given => given.is_for(walker)) { return days }
  usual = findings.usual_steps(days) else findings.typical_steps
  days.map(day => settle(day, usual, walker, rulings))
}

fn settle(day: Day, usual: Int, walker: Str, rulings: [StandingRuling]) -> Day {
  if is_passed_over(day, usual) { return day }
  finding = findings.examine(day, usual) else return day
  habit = habit_of(finding.explanation) else return day
  given = in_force(rulings, habit, walker) else return day
  day.settled(given, verdict_of(given, finding))
}

// These days are for the organizer's own eyes.
fn is_passed_over(day: Day, usual: Int) -> Bool {
  day.ruling is not none
    or day.has_lapsed
    or day.is_reopened
    or findings.is_high(day.counted, usual)
    or day.records.any(findings.is_too_fast)
}

// A walker's own ruling outranks the one for everyone.
fn in_force(rulings: [StandingRuling], habit: Habit, walker: Str) -> StandingRuling? {
  for_them = rulings.filter(given => given.habit == habit and given.is_for(walker))
  own = for_them.first_where(given => given.walker is not none)
  if own is none { for_them.first() } else { own }
}

fn verdict_of(given: StandingRuling, finding: Finding) -> Ruling {
  if given.stance == :repair and finding.repair is some(repair) {
    :repaired(repair)
  } else {
    :accepted
  }
}
