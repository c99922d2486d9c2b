// Says which days a standing ruling settles, and with what verdict.
import ./challenge { Habit, Ruling, StandingRuling }
import ./day { Day }
import ./findings { Explanation, Finding }

pub table habit_of(explanation: Explanation) -> Habit? {
  :overlap(_)            => :two_devices
  :copied_from_device(_) => :typed_copies
  else                   => none
}

// One walker's days, with the standing rulings applied.
pub fn settle_all(take days: List<Day>, walker: Str, rulings: [StandingRuling]) -> List<Day> {
  proved require every day in days { day.standing_ruling is none }
  claim are_settled_from(result, old days, walker, rulings)

  // No ruling moves the usual day, by which the next day is judged to be high.
  claim findings.usual_steps(result) == findings.usual_steps(old days) by {
    findings.usual_is_by_records(result, old days)
  }

  if not rulings.any(given => given.is_for(walker)) { return days }
  usual = findings.usual_or_typical(findings.usual_steps(days))
  days.map(day => settle(day, usual, walker, rulings))
}

fn settle(day: Day, usual: Int, walker: Str, rulings: [StandingRuling]) -> Day {
  proved require day.standing_ruling is none
  claim is_settled_from(result, day, usual, walker, rulings)

  if is_passed_over(day, usual) { return day }
  finding = findings.examine(day, usual) else return day
  habit = habit_of(finding.explanation) else return day
  given = in_force(rulings, habit, walker) else return day
  day.under_standing_ruling(given, verdict_of(given, finding))
}

// These days are for the organizer's own eyes.
fn is_passed_over(day: Day, usual: Int) -> Bool {
  day.ruling is not none
    or day.has_lapsed
    or day.is_reopened
    or findings.is_high(day.counted(), usual)
    or day.records.any(findings.is_too_fast)
}

// A walker's own ruling outranks the one for everyone.
fn in_force(rulings: [StandingRuling], habit: Habit, walker: Str) -> StandingRuling? {
  for_them = rulings.filter(given => given.habit == habit and given.is_for(walker))
  own = for_them.first_where(given => given.walker is not none)
  if own is none { for_them.first() } else { own }
}

fn verdict_of(given: StandingRuling, finding: Finding) -> Ruling {
  if given.stance == :repair and finding.repair is some(repair) {
    :repaired(repair)
  } else {
    :accepted
  }
}

// The rest of this file says what standing rulings have to do. `own` is a day as its own records
// and verdict leave it.

pub spec fn are_settled_from(
  days: [Day],
  own: [Day],
  walker: Str,
  rulings: [StandingRuling],
) -> Bool {
  days.size == own.size and every at, day in days {
    (day == own[at]
        and day.standing_ruling is none
        and not any given in rulings { given.is_for(walker) })
      or is_settled_from(day, own[at], findings.usual_steps(own) else 8000, walker, rulings)
  }
}

// A day is settled just if a ruling is due on it, and then it gets that ruling's verdict.
spec fn is_settled_from(
  day: Day,
  own: Day,
  usual: Int,
  walker: Str,
  rulings: [StandingRuling],
) -> Bool {
  given = day.standing_ruling
    else return day == own
      and not any other in rulings { is_due(other, own, usual, walker, rulings) }

  repair = findings.examine(own, usual)?.repair
  is_due(given, own, usual, walker, rulings) and match (given.stance, repair) {
    (:repair, some(:recount(steps))) =>
      day == own.under_standing_ruling(given, :repaired(:recount(steps)))
    (:accept, _) | (:repair, none) => day == own.under_standing_ruling(given, :accepted)
    (:repair, some(:spread(_))) => false
  }
}

spec fn is_due(
  given: StandingRuling,
  own: Day,
  usual: Int,
  walker: Str,
  rulings: [StandingRuling],
) -> Bool {
  outranked = any other in rulings { other.habit == given.habit and other.walker == walker }
  rulings.has(given)
    and (given.walker == walker or (given.walker is none and not outranked))
    and own.ruling is none
    and not own.has_lapsed
    and not own.is_reopened
    and is_plausible(own, usual)
    and match given.habit {
      :two_devices => findings.examine(own, usual)?.explanation is some(:overlap(_))
      :typed_copies => findings.examine(own, usual)?.explanation is some(:copied_from_device(_))
    }
}

// The day isn't high, and has no record at an impossible pace.
pub spec fn is_plausible(day: Day, usual: Int) -> Bool {
  day.counted() < 35_000
    and (day.counted() < 20_000 or day.counted() * 2 < usual * 5)
    and every record in day.records {
      if record.span is some(span) { record.steps / (span.to - span.from) <= 250 }
    }
}
