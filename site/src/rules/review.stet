// Works out everything that the page shows from a challenge: diaries, teams and the queue.
import ./case { Case, cases_in, has_a_share_to_give }
import ./challenge { Challenge, DayKey, Ruling }
import ./diary { Diary, diary_of }
import ./findings
import ./race { Team }
import ./review_specs {
  adds_up, has_days_off_marked, has_each_day_once, has_each_doubtful_day_once, has_each_walker_once,
  has_no_other_day_off, has_something_to_count, is_in_order, is_weighed, weighing_is_by_team,
  weighing_keeps_the_cases,
}

pub data Review {
  diaries: List<Diary>,
  teams: List<Team>,
  queue: List<Case>,
  // The days that their own verdicts settle.
  decided: List<Case>,
  // The days that standing rulings settle.
  habitual: List<Case>,
}

pub fn review_of(challenge: Challenge) -> Review {
  claim has_each_walker_once(result.diaries, challenge)
  claim adds_up(result.teams, result.diaries)
  claim has_each_doubtful_day_once(result.queue, result.diaries)
  claim is_weighed(result.queue, result.teams)
  claim is_in_order(result.queue)

  // No team's steps are divided among people who have nothing for a day that counts.
  claim every diary in result.diaries { has_something_to_count(diary) }

  // No day off is among a standing ruling's days, and only a late upload is queued or decided.
  claim every case in result.habitual { not challenge.days_off.has(case.id.date) }
  claim has_no_other_day_off(result.queue, challenge)
  claim has_no_other_day_off(result.decided, challenge)

  // Nobody wins on a huge day that the organizer was never shown.
  claim every diary in result.diaries {
    every day in diary.days {
      if day.counted() >= 35_000 and (day.ruling is none or day.standing_ruling is not none) {
        any case in result.queue { case.id.walker == diary.walker and case.id.date == day.date }
      }
    }
  }

  diaries = diaries_of(challenge)
  cases = all_cases(diaries)
  open = cases.filter(case => case.is_open())
  teams = ranked_teams(diaries, open)
  queue = queue_of(open, teams)
  prove has_each_doubtful_day_once(open, diaries)
  proof weighing_keeps_the_cases(open, teams, queue, diaries)
  proof weighing_is_by_team(open, teams, queue)
  decided = cases.filter(
    case => case.day.is_settled() and case.day.standing_ruling is none and not case.is_set_aside()
  )
  habitual = cases.filter(case => case.day.standing_ruling is not none)
  Review { diaries, teams, queue, decided, habitual }
}

fn diaries_of(challenge: Challenge) -> List<Diary> {
  claim has_each_walker_once(result, challenge)
  claim every diary in result { has_something_to_count(diary) }
  claim every diary in result {
    every day in diary.days { day.standing_ruling is none or day.counted() < 35_000 }
  }

  claim every diary in result { has_days_off_marked(diary, challenge) }

  all = challenge.team_of.map((walker, team) => diary_of(challenge, walker, team))

  // The prover often runs out of time on this, unless it's a step of its own.
  prove all.all_distinct(diary => diary.walker)
  prove every walker, _ in challenge.team_of {
    any diary in all { diary.walker == walker }
  }

  all.filter(takes_part)
}

// It takes a record on a day that counts, or an upload on a day off that has a share for one.
fn takes_part(diary: Diary) -> Bool {
  claim result == has_something_to_count(diary)

  if diary.days.any(day => not day.is_off and not day.is_silent()) { return true }
  usual = findings.usual_or_typical(findings.usual_steps(diary.days))
  diary.days.any(day => day.is_off and has_a_share_to_give(day, findings.examine(day, usual)))
}

fn all_cases(diaries: [Diary]) -> List<Case> {
  proved require diaries.all_distinct(diary => diary.walker)
  proved require every diary in diaries { diary.days.all_distinct(day => day.date) }
  claim has_each_day_once(result, diaries)

  var cases = List<Case>()
  for diary in diaries { cases.append(cases_in(diary)) }

  cases
}

fn ranked_teams(diaries: [Diary], open: [Case]) -> List<Team> {
  claim adds_up(result, diaries)
  claim every team in result {
    team.swings == open.filter(case => case.team == team.name).map(case => case.swing())
  }

  var teams = List<Team>()
  for name in Set.of(diaries.map(diary => diary.team)) {
    proof filter_sum(diaries, diary => diary.team == name, diary => diary.score())
    teams.push(Team {
      name,
      walkers: diaries.count(diary => diary.team == name),
      steps: diaries.sum(diary => if diary.team == name { diary.score() } else { 0 }),
      swings: open.filter(case => case.team == name).map(case => case.swing()),
    })
  }

  teams.sorted_by(team => -team.standing(team.steps))
}

// Among cases with the same stakes, those that wait for a walker go last, and larger changes first.
fn queue_of(open: [Case], teams: [Team]) -> List<Case> {
  claim is_permutation(result, open.map(case => weighed(case, teams)))
  claim is_in_order(result)

  open
    .map(case => weighed(case, teams))
    .sorted_by(case => (Int(case.stakes), case.day.ruling is not none, -case.change().abs()))
}

pub fn weighed(case: Case, teams: [Team]) -> Case {
  claim identical(result, Case { ..case, stakes: result.stakes })

  Case { ..case, stakes: race.stakes(teams, place_of(teams, case.team), case.swing()) }
}

fn place_of(teams: [Team], name: Str) -> Size {
  teams.find_where(team => team.name == name) else panic("every walker's team is ranked")
}

pub fn Review.diary(self, walker: Str) -> read Diary? {
  @diaries.first_where(diary => diary.walker == walker)
}

pub fn Review.case(self, id: DayKey) -> Case? {
  if @queue.first_where(case => case.id == id) is some(queued) { return queued }
  cases_in(try @diary(id.walker)).first_where(case => case.id == id)
}

pub fn Review.leaders_if(self, case: Case, ruling: Ruling) -> List<Text> {
  change = case.day.credit_if(ruling) - case.day.credit()
  race.leaders_after(@teams, place_of(@teams, case.team), change)
}
