// Works out everything that the page shows from a challenge: diaries, teams and the queue.
import ./challenge { Challenge, DayKey, Habit, Repair, Ruling, Stance, StandingRuling, Verdict }
import ./day { Day }
import ./diary { Diary, diary_of }
import ./findings { Finding }
import ./habits
import ./race { Stakes, Swing, Team }

// Any day can be looked at as a case. Only the doubtful ones are queued.
pub data Case {
  key id: DayKey,
  team: Text,
  day: Day,
  // What this date scores, once late uploads have been spread.
  score: Int,
  usual: Size?,
  finding: Finding?,
  stakes: Stakes = :harmless,
}

pub fn Case.repair(self) -> Repair? { @finding?.repair }

pub fn Case.habit(self) -> Habit? { habits.habit_of(try @finding?.explanation) }

// What the suggested repair would add to the team's steps.
pub fn Case.change(self) -> Int {
  repair = @repair() else return 0
  @day.credit_if(:repaired(repair)) - @day.counted()
}

// A high day is also weighed as if it were an ordinary one, as its walker may answer that it was.
pub fn Case.ordinary_day(self) -> Int? {
  usual = findings.usual_or_typical(@usual)
  if findings.is_high(@day.counted(), usual) { findings.ordinary_steps(usual) } else { none }
}

pub fn Case.swing(self) -> Swing {
  Swing { repaired: @change(), ordinary: (@ordinary_day() else @day.counted()) - @day.counted() }
}

pub fn Case.verdict(self, ruling: Ruling) -> Verdict {
  Verdict { walker: @id.walker, date: @id.date, evidence: @day.records, ruling }
}

pub fn Case.standing_ruling(
  self,
  habit: Habit,
  stance: Stance,
  is_for_everyone: Bool,
) -> StandingRuling {
  StandingRuling { habit, walker: if is_for_everyone { none } else { @id.walker }, stance }
}

// Whether a day off has a share for a day that counts, by the spread that it was given or the one
// that it's offered. No other ruling earns it anything, and it gets no other finding.
fn has_a_share_to_give(day_off: Day, finding: Finding?) -> Bool {
  day_off.credit() > 0 or finding is not none
}

// Any other day off is set aside, with its verdict.
pub fn Case.is_set_aside(self) -> Bool { @day.is_off and not has_a_share_to_give(@day, @finding) }

pub fn Case.can_be_decided(self) -> Bool { not @day.is_silent() and not @is_set_aside() }

fn Case.is_open(self) -> Bool {
  if @is_set_aside() { return false }
  if @day.ruling is some(ruling) { return ruling is :asked }
  @finding is not none or ((@day.has_lapsed or @day.is_reopened) and not @day.is_silent())
}

pub data Review {
  diaries: List<Diary>,
  teams: List<Team>,
  queue: List<Case>,
  // The days that their own verdicts settle, and those that standing rulings do.
  settled: List<Case>,
  habitual: List<Case>,
}

pub fn review_of(challenge: Challenge) -> Review {
  claim has_each_walker_once(result.diaries, challenge)
  claim adds_up(result.teams, result.diaries)
  claim has_each_doubtful_day_once(result.queue, result.diaries)
  claim is_weighed(result.queue, result.teams)
  claim is_in_order(result.queue)

  // No team's steps are divided among people who have nothing for a day that counts.
  claim every diary in result.diaries { has_something_to_count(diary) }

  // No day off is among a standing ruling's days, and only a late upload is queued or settled.
  claim every case in result.habitual { not challenge.days_off.has(case.id.date) }
  claim has_no_other_day_off(result.queue, challenge)
  claim has_no_other_day_off(result.settled, challenge)

  // Nobody wins on a huge day that the organizer was never shown.
  claim every diary in result.diaries {
    every day in diary.days {
      if day.counted() >= 35_000 and (day.ruling is none or day.settled_by is not none) {
        any case in result.queue { case.id.walker == diary.walker and case.id.date == day.date }
      }
    }
  }

  diaries = diaries_of(challenge)
  cases = all_cases(diaries)
  open = cases.filter(case => case.is_open())
  teams = ranked_teams(diaries, open)
  queue = queue_of(open, teams)
  prove has_each_doubtful_day_once(open, diaries)
  proof weighing_keeps_the_cases(open, teams, queue, diaries)
  proof weighing_is_by_team(open, teams, queue)
  settled = cases.filter(
    case => case.day.is_settled() and case.day.settled_by is none and not case.is_set_aside()
  )
  habitual = cases.filter(case => case.day.settled_by is not none)
  Review { diaries, teams, queue, settled, habitual }
}

fn diaries_of(challenge: Challenge) -> List<Diary> {
  claim has_each_walker_once(result, challenge)
  claim every diary in result { has_something_to_count(diary) }
  claim every diary in result {
    every day in diary.days { day.settled_by is none or day.counted() < 35_000 }
  }

  claim every diary in result { has_blank_days_off(diary, challenge) }

  all = challenge.team_of.map((walker, team) => diary_of(challenge, walker, team))

  // The prover often runs out of time on this, unless it's a step of its own.
  prove all.all_distinct(diary => diary.walker)
  prove every walker, _ in challenge.team_of {
    any diary in all { diary.walker == walker }
  }

  all.filter(takes_part)
}

// It takes a record on a day that counts, or an upload on a day off that has a share for one.
fn takes_part(diary: Diary) -> Bool {
  claim result == has_something_to_count(diary)

  if diary.days.any(day => not day.is_off and not day.is_silent()) { return true }
  usual = findings.usual_or_typical(findings.usual_steps(diary.days))
  diary.days.any(day => day.is_off and has_a_share_to_give(day, findings.examine(day, usual)))
}

fn all_cases(diaries: [Diary]) -> List<Case> {
  proved require diaries.all_distinct(diary => diary.walker)
  proved require every diary in diaries { diary.days.all_distinct(day => day.date) }
  claim has_each_day_once(result, diaries)

  var cases = List<Case>()
  for diary in diaries { cases.append(cases_in(diary)) }

  cases
}

fn cases_in(diary: Diary) -> List<Case> {
  claim result.size == diary.days.size
  claim every at, case in result {
    is_about(case, diary.days[at], diary) and case.score == diary.scores[at]
  }

  usual = findings.usual_steps(diary.days)
  var cases = List<Case>()
  for at, day in diary.days {
    id = DayKey { walker: diary.walker, date: day.date }
    finding = findings.examine(day, findings.usual_or_typical(usual))
    cases.push(Case { id, team: diary.team, day, score: diary.scores[at], usual, finding })
  }

  cases
}

fn ranked_teams(diaries: [Diary], open: [Case]) -> List<Team> {
  claim adds_up(result, diaries)
  claim every team in result {
    team.swings == open.filter(case => case.team == team.name).map(case => case.swing())
  }

  var teams = List<Team>()
  for name in Set.of(diaries.map(diary => diary.team)) {
    proof filter_sum(diaries, diary => diary.team == name, diary => diary.score())
    teams.push(Team {
      name,
      walkers: diaries.count(diary => diary.team == name),
      steps: diaries.sum(diary => if diary.team == name { diary.score() } else { 0 }),
      swings: open.filter(case => case.team == name).map(case => case.swing()),
    })
  }

  teams.sorted_by(team => -team.standing(team.steps))
}

// Among cases with the same stakes, those that wait for a walker go last, and larger changes first.
fn queue_of(open: [Case], teams: [Team]) -> List<Case> {
  claim is_permutation(result, open.map(case => weighed(case, teams)))
  claim is_in_order(result)

  open
    .map(case => weighed(case, teams))
    .sorted_by(case => (Int(case.stakes), case.day.ruling is not none, -case.change().abs()))
}

spec fn is_in_order(queue: [Case]) -> Bool {
  every later in 0..queue.size {
    every earlier in 0..later { Int(queue[earlier].stakes) <= Int(queue[later].stakes) }
  }
}

fn weighed(case: Case, teams: [Team]) -> Case {
  claim identical(result, Case { ..case, stakes: result.stakes })

  Case { ..case, stakes: race.stakes(teams, place_of(teams, case.team), case.swing()) }
}

fn place_of(teams: [Team], name: Str) -> Size {
  teams.find_where(team => team.name == name) else panic("every walker's team is ranked")
}

pub fn Review.diary(self, walker: Str) -> read Diary? {
  @diaries.first_where(diary => diary.walker == walker)
}

pub fn Review.case(self, id: DayKey) -> Case? {
  if @queue.first_where(case => case.id == id) is some(queued) { return queued }
  cases_in(try @diary(id.walker)).first_where(case => case.id == id)
}

pub fn Review.leaders_if(self, case: Case, ruling: Ruling) -> List<Text> {
  change = case.day.credit_if(ruling) - case.day.credit()
  race.leaders_after(@teams, place_of(@teams, case.team), change)
}

// The rest of this file says what a review has to be.

spec fn has_each_walker_once(diaries: [Diary], challenge: Challenge) -> Bool {
  diaries.all_distinct(diary => diary.walker)
    and (every record in challenge.records {
      if challenge.team_of.has(record.walker) and challenge.counts(record.date) {
        any diary in diaries { diary.walker == record.walker }
      }
    })
    and (every walker, team in challenge.team_of {
      if diary_of(challenge, walker, team) returns own and has_something_to_count(own) {
        any diary in diaries { diary.walker == walker }
      }
    })
    and every diary in diaries {
      challenge.team_of.get(diary.walker) == diary.team
        and diary == diary_of(challenge, diary.walker, diary.team)
    }
}

spec fn has_something_to_count(diary: Diary) -> Bool {
  any day in diary.days {
    if day.is_off { has_a_share(day, finding_on(day, diary)) } else { not day.records.is_empty() }
  }
}

// It's a late upload whose spread gives something to a day that counts, or would.
spec fn has_a_share(day: Day, finding: Finding?) -> Bool {
  (day.ruling is some(:repaired(:spread(_))) and day.credit() > 0)
    or (finding?.explanation is some(:late_upload(_))
      and finding?.repair is some(repair)
      and day.credit_if(:repaired(repair)) > 0)
}

spec fn has_no_other_day_off(cases: [Case], challenge: Challenge) -> Bool {
  every case in cases {
    if challenge.days_off.has(case.id.date) { has_a_share(case.day, case.finding) }
  }
}

spec fn has_blank_days_off(diary: Diary, challenge: Challenge) -> Bool {
  every day in diary.days {
    if challenge.days_off.has(day.date) { day.is_off and day.settled_by is none }
  }
}

// Each team is there once, with just its own walkers and their scores.
spec fn adds_up(teams: [Team], diaries: [Diary]) -> Bool {
  teams.all_distinct(team => team.name)
    and (every diary in diaries {
      any team in teams { team.name == diary.team }
    })
    and every team in teams {
      members = diaries.filter(diary => diary.team == team.name)
      team.walkers == members.size and team.steps == members.sum(diary => diary.score())
    }
}

spec fn has_each_doubtful_day_once(queue: [Case], diaries: [Diary]) -> Bool {
  queue.all_distinct(case => case.id)
    and (every diary in diaries {
      every day in diary.days {
        if is_doubtful(day, diary) {
          any case in queue { is_about(case, day, diary) }
        }
      }
    })
    and every case in queue {
      any diary in diaries {
        any day in diary.days { is_about(case, day, diary) and is_doubtful(day, diary) }
      }
    }
}

// Its walker has been asked, or it has no verdict and looks odd, has outlived one or was reopened.
// A day off has to look like a late upload too.
spec fn is_doubtful(day: Day, diary: Diary) -> Bool {
  (day.ruling is some(:asked) and (not day.is_off or finding_on(day, diary) is not none))
    or (day.ruling is none
      and (finding_on(day, diary) is not none
        or ((day.has_lapsed or day.is_reopened) and not day.is_off and not day.records.is_empty())))
}

spec fn finding_on(day: Day, diary: Diary) -> Finding? {
  opaque

  findings.examine(day, findings.usual_steps(diary.days) else findings.typical_steps)
}

spec fn is_about(case: Case, day: Day, diary: Diary) -> Bool {
  case.id.walker == diary.walker
    and case.id.date == day.date
    and case.team == diary.team
    and case.day == day
    and case.usual == findings.usual_steps(diary.days)
    and case.finding == finding_on(day, diary)
    and if day.counted() >= 35_000 { case.finding is not none }
}

// A team's range comes from just its own cases in the queue, and each case's stakes from those
// ranges.
pub spec fn is_weighed(queue: [Case], teams: [Team]) -> Bool {
  every at, team in teams {
    is_permutation(
      team.swings,
      queue.filter(case => case.team == team.name).map(case => case.swing()),
    )
      and every case in queue {
        if case.team == team.name {
          race.stakes(teams, at, case.swing()) returns _
            and case.stakes == race.stakes(teams, at, case.swing())
        }
      }
  }
}

spec fn has_each_day_once(cases: [Case], diaries: [Diary]) -> Bool {
  cases.all_distinct(case => case.id)
    and (every diary in diaries {
      every day in diary.days {
        any case in cases { is_about(case, day, diary) }
      }
    })
    and every case in cases {
      any diary in diaries {
        any day in diary.days { is_about(case, day, diary) }
      }
    }
}

proof fn weighing_keeps_the_cases(open: [Case], teams: [Team], queue: [Case], diaries: [Diary]) {
  require every case in open { weighed(case, teams) returns _ }
  require is_permutation(queue, open.map(case => weighed(case, teams)))
  require has_each_doubtful_day_once(open, diaries)
  claim has_each_doubtful_day_once(queue, diaries)
}

proof fn weighing_is_by_team(open: [Case], teams: [Team], queue: [Case]) {
  require every case in open { weighed(case, teams) returns _ }
  require is_permutation(queue, open.map(case => weighed(case, teams)))
  require teams.all_distinct(team => team.name)
  require every team in teams {
    team.swings == open.filter(case => case.team == team.name).map(case => case.swing())
  }

  claim is_weighed(queue, teams)

  spec all = open.map(case => weighed(case, teams))
  prove every team in teams {
    is_permutation(
      team.swings,
      queue.filter(case => case.team == team.name).map(case => case.swing()),
    )
  } by {
    same_swings(open, all, team.name)
    permutation_map(
      queue.filter(case => case.team == team.name),
      all.filter(case => case.team == team.name),
      case => case.swing(),
    )
  }
}

proof fn same_swings(before: [Case], after: [Case], name: Text) {
  require before.size == after.size
  require every at, case in after { identical(case, Case { ..before[at], stakes: case.stakes }) }
  claim before.filter(case => case.team == name).map(case => case.swing())
    == after.filter(case => case.team == name).map(case => case.swing())

  if before.size > 0 {
    same_swings(before[..before.size - 1], after[..after.size - 1], name)
  }
}
