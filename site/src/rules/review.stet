// Works out everything that the page shows from a challenge: diaries, teams and the queue.
import time { Date }
import ./challenge { Challenge, Repair, Ruling, Verdict }
import ./day { Day }
import ./diary { Diary, diary_of }
import ./findings { Finding }
import ./race { Stakes, Team }

pub data DayKey { walker: Text, date: Date }

// Any day can be looked at as a case. Only the doubtful ones are queued.
pub data Case {
  key id: DayKey,
  team: Text,
  day: Day,
  // What this date scores, once late uploads have been spread.
  score: Int,
  usual: Int?,
  finding: Finding?,
  stakes: Stakes = :harmless,
}

pub fn Case.repair(self) -> Repair? { @finding?.repair }

// What the suggested repair would add to the team's steps.
pub fn Case.change(self) -> Int {
  repair = @repair() else return 0
  @day.credit_if(:repaired(repair)) - @day.counted
}

pub fn Case.verdict(self, ruling: Ruling) -> Verdict {
  Verdict { walker: @id.walker, date: @id.date, evidence: @day.records, ruling }
}

fn Case.is_open(self) -> Bool {
  if @day.ruling is some(ruling) { return ruling is :asked }
  @finding is not none or (@day.has_lapsed and not @day.is_silent())
}

pub data Review { diaries: List<Diary>, teams: List<Team>, queue: List<Case>, settled: List<Case> }

pub fn review_of(challenge: Challenge) -> Review {
  claim is_in_order(result.queue)

  diaries = challenge.team_of.map((walker, team) => diary_of(challenge, walker, team))
  cases = diaries.flat_map(cases_in)
  open = cases.filter(case => case.is_open())
  teams = ranked_teams(diaries, open)
  queue = queue_of(open, teams)
  Review { diaries, teams, queue, settled: cases.filter(case => case.day.is_settled()) }
}

fn cases_in(diary: Diary) -> List<Case> {
  usual = findings.usual_steps(diary.days)
  var cases = List<Case>()
  for at, day in diary.days {
    id = DayKey { walker: diary.walker, date: day.date }
    finding = findings.examine(day, usual else findings.typical_steps)
    cases.push(Case { id, team: diary.team, day, score: diary.scores[at], usual, finding })
  }

  cases
}

fn ranked_teams(diaries: [Diary], open: [Case]) -> List<Team> {
  var teams = List<Team>()
  for name in Set.of(diaries.map(diary => diary.team)) {
    teams.push(Team {
      name,
      walkers: diaries.count(diary => diary.team == name),
      steps: diaries.sum(diary => if diary.team == name { diary.score() } else { 0 }),
      changes: open.filter(case => case.team == name).map(case => case.change()),
    })
  }

  teams.sorted_by(team => -team.standing(team.steps))
}

// Among cases with the same stakes, those that wait for a walker go last, and larger changes first.
fn queue_of(open: [Case], teams: [Team]) -> List<Case> {
  claim is_permutation(result, open.map(case => weighed(case, teams)))
  claim is_in_order(result)

  open
    .map(case => weighed(case, teams))
    .sorted_by(case => (Int(case.stakes), case.day.ruling is not none, -case.change().abs()))
}

spec fn is_in_order(queue: [Case]) -> Bool {
  every later in 0..queue.size {
    every earlier in 0..later { Int(queue[earlier].stakes) <= Int(queue[later].stakes) }
  }
}

fn weighed(case: Case, teams: [Team]) -> Case {
  Case { ..case, stakes: race.stakes(teams, place_of(teams, case.team), case.change()) }
}

fn place_of(teams: [Team], name: Str) -> Size {
  teams.find_where(team => team.name == name) else panic("every walker's team is ranked")
}

pub fn Review.diary(self, walker: Str) -> read Diary? {
  @diaries.first_where(diary => diary.walker == walker)
}

pub fn Review.case(self, id: DayKey) -> Case? {
  if @queue.first_where(case => case.id == id) is some(queued) { return queued }
  cases_in(try @diary(id.walker)).first_where(case => case.id == id)
}

pub fn Review.leaders_if(self, case: Case, ruling: Ruling) -> List<Text> {
  change = case.day.credit_if(ruling) - case.day.credit()
  race.leaders_after(@teams, place_of(@teams, case.team), change)
}
