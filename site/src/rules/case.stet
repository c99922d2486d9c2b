// One walker's day as the organizer sees it, with its likely explanation and what's at stake.
import ./challenge { DayKey, Habit, Repair, Ruling, Stance, StandingRuling, Verdict }
import ./day { Day }
import ./diary { Diary }
import ./findings { Finding }
import ./habits
import ./race { Stakes, Swing }
import ./review_specs { is_about }

// Any day can be looked at as a case. Only the doubtful ones are queued.
pub data Case {
  key id: DayKey,
  team: Text,
  day: Day,
  // What this date scores, once late uploads have been spread.
  score: Int,
  usual: Size?,
  finding: Finding?,
  stakes: Stakes = :harmless,
}

pub fn cases_in(diary: Diary) -> List<Case> {
  claim result.size == diary.days.size
  claim every at, case in result {
    is_about(case, diary.days[at], diary) and case.score == diary.scores[at]
  }

  usual = findings.usual_steps(diary.days)
  var cases = List<Case>()
  for at, day in diary.days {
    id = DayKey { walker: diary.walker, date: day.date }
    finding = findings.examine(day, findings.usual_or_typical(usual))
    cases.push(Case { id, team: diary.team, day, score: diary.scores[at], usual, finding })
  }

  cases
}

pub fn Case.repair(self) -> Repair? { @finding?.repair }

pub fn Case.habit(self) -> Habit? { habits.habit_of(try @finding?.explanation) }

// What the suggested repair would add to the team's steps.
pub fn Case.change(self) -> Int {
  repair = @repair() else return 0
  @day.credit_if(:repaired(repair)) - @day.counted()
}

// A high day is also weighed as if it were an ordinary one, as its walker may answer that it was.
pub fn Case.ordinary_day(self) -> Int? {
  usual = findings.usual_or_typical(@usual)
  if findings.is_high(@day.counted(), usual) { findings.ordinary_steps(usual) } else { none }
}

pub fn Case.swing(self) -> Swing {
  Swing { repaired: @change(), ordinary: (@ordinary_day() else @day.counted()) - @day.counted() }
}

pub fn Case.verdict(self, ruling: Ruling) -> Verdict {
  Verdict { walker: @id.walker, date: @id.date, evidence: @day.records, ruling }
}

pub fn Case.standing_ruling(
  self,
  habit: Habit,
  stance: Stance,
  is_for_everyone: Bool,
) -> StandingRuling {
  StandingRuling { habit, walker: if is_for_everyone { none } else { @id.walker }, stance }
}

// Whether a day off has a share for a day that counts, by the spread that it was given or the one
// that it's offered. No other ruling earns it anything, and it gets no other finding.
pub fn has_a_share_to_give(day_off: Day, finding: Finding?) -> Bool {
  day_off.credit() > 0 or finding is not none
}

// Any other day off is set aside, with its verdict.
pub fn Case.is_set_aside(self) -> Bool { @day.is_off and not has_a_share_to_give(@day, @finding) }

pub fn Case.can_be_decided(self) -> Bool { not @day.is_silent() and not @is_set_aside() }

pub fn Case.is_open(self) -> Bool {
  if @is_set_aside() { return false }
  if @day.ruling is some(ruling) { return ruling is :asked }
  @finding is not none or ((@day.has_lapsed or @day.is_reopened) and not @day.is_silent())
}
