// Proves what the groups "Could change the winner" and "Won't change the winner" promise of a real
// queue, at every figure that its cases are weighed at.
import ./case { Case }
import ./challenge { Challenge, DayKey }
import ./race { Team, wins }
import ./review { review_of }
import ./review_specs

// A case's figures are its claim, its repair and, on a high day, an ordinary day.
spec fn is_a_figure(case: Case, steps: Int) -> Bool {
  (counted, usual) = (case.day.counted(), case.usual else 8000)
  is_high = counted >= 35_000 or (counted >= 20_000 and counted * 2 >= usual * 5)
  steps == counted
    or (case.repair() is some(repair) and steps == case.day.credit_if(:repaired(repair)))
    or (is_high and steps == if usual >= 35_000 { 8000 } else { usual })
}

pub proof fn a_decisive_case_changes_the_lead_alone(challenge: Challenge, case: Case, at: Size) {
  require review_of(challenge) returns _

  spec (teams, queue) = (review_of(challenge).teams, review_of(challenge).queue)

  require queue.has(case) and at < teams.size and teams[at].name == case.team

  claim (case.stakes == :decisive) == any steps: Int {
    is_a_figure(case, steps) and race.changes_the_lead(teams, at, steps - case.day.counted())
  }

  spec swing = case.swing()
  prove teams[at].swings.has(swing) and case.stakes == race.stakes(teams, at, swing)
  prove every steps: Int {
    is_a_figure(case, steps) == swing.allows(steps - case.day.counted())
  }

  prove is_a_figure(case, case.day.counted() + swing.repaired)
  prove is_a_figure(case, case.day.counted() + swing.ordinary)
  prove not race.changes_the_lead(teams, at, 0)
}

// An outcome gives some of the cases a figure, and the rest keep their claims.
spec fn change_in(outcome: Map<DayKey, Int>, case: Case) -> Int {
  if outcome.get(case.id) is some(steps) { steps - case.day.counted() } else { 0 }
}

spec fn is_outcome(outcome: Map<DayKey, Int>, queue: [Case]) -> Bool {
  every case in queue {
    is_a_figure(case, case.day.counted() + change_in(outcome, case))
  }
}

spec fn gain(queue: [Case], outcome: Map<DayKey, Int>, team: Text) -> Int {
  queue.sum(case => if case.team == team { change_in(outcome, case) } else { 0 })
}

spec fn are_totals(totals: [Int], teams: [Team], queue: [Case], outcome: Map<DayKey, Int>) -> Bool {
  is_outcome(outcome, queue)
    and totals.size == teams.size
    and every at, team in teams { totals[at] == team.steps + gain(queue, outcome, team.name) }
}

// `case` keeps its claim in the first outcome, and the other cases go the same way in both.
spec fn differ_in(
  case: Case,
  queue: [Case],
  first: Map<DayKey, Int>,
  second: Map<DayKey, Int>,
) -> Bool {
  change_in(first, case) == 0 and every other in queue {
    other.id == case.id or change_in(first, other) == change_in(second, other)
  }
}

pub proof fn a_harmless_case_changes_no_winner(
  challenge: Challenge,
  case: Case,
  accepted: Map<DayKey, Int>,
  changed: Map<DayKey, Int>,
  if_accepted: [Int],
  if_changed: [Int],
) {
  require review_of(challenge) returns _

  spec (teams, queue) = (review_of(challenge).teams, review_of(challenge).queue)

  require has_ranges(teams)
  require queue.has(case) and case.stakes == :harmless and differ_in(case, queue, accepted, changed)
  require are_totals(if_accepted, teams, queue, accepted)
  require are_totals(if_changed, teams, queue, changed)

  claim have_same_winners(teams, if_accepted, if_changed)

  in_any_weighed_queue(teams, queue, case, accepted, changed, if_accepted, if_changed)
}

spec fn have_same_winners(teams: [Team], first: [Int], second: [Int]) -> Bool {
  every at in 0..teams.size {
    if wins(teams, first, at) returns won {
      if wins(teams, second, at) returns also_won { won == also_won }
    }
  }
}

// No team's range is too large to add up.
spec fn has_ranges(teams: [Team]) -> Bool {
  every team in teams {
    team.fewest_steps() returns _ and team.most_steps() returns _
  }
}

proof fn in_any_weighed_queue(
  teams: [Team],
  queue: [Case],
  case: Case,
  accepted: Map<DayKey, Int>,
  changed: Map<DayKey, Int>,
  if_accepted: [Int],
  if_changed: [Int],
) {
  require has_ranges(teams) and review_specs.is_weighed(queue, teams)
  require teams.all_distinct(team => team.name) and queue.all_distinct(each => each.id)
  require any team in teams { team.name == case.team }
  require queue.has(case) and case.stakes == :harmless and differ_in(case, queue, accepted, changed)
  require are_totals(if_accepted, teams, queue, accepted)
  require are_totals(if_changed, teams, queue, changed)
  claim have_same_winners(teams, if_accepted, if_changed)

  spec change = change_in(changed, case)
  prove every at, team in teams {
    race.is_possible(team, if_accepted[at])
      and race.is_possible(team, if_changed[at])
      and if_changed[at] == if_accepted[at] + if team.name == case.team { change } else { 0 }
  } by {
    stays_in_range(queue, accepted, team)

    // Both outcomes lie in the team's range, and they differ by this one case.
    stays_in_range(queue, changed, team)
    one_more_change(queue, accepted, changed, case, team.name)
  }

  if teams.find_where(team => team.name == case.team) is some(at) {
    race.harmless_cases_decide_nothing(teams, at, case.swing(), change, if_accepted, if_changed)
  }
}

proof fn stays_in_range(queue: [Case], outcome: Map<DayKey, Int>, team: Team) {
  spec swings = queue.filter(case => case.team == team.name).map(case => case.swing())

  require is_permutation(team.swings, swings) and is_outcome(outcome, queue)

  claim team.swings.sum(swing => swing.lowest())
    <= gain(queue, outcome, team.name)
    <= team.swings.sum(swing => swing.highest())
}

proof fn one_more_change(
  queue: [Case],
  accepted: Map<DayKey, Int>,
  changed: Map<DayKey, Int>,
  case: Case,
  team: Text,
) {
  require queue.all_distinct(each => each.id) and differ_in(case, queue, accepted, changed)
  require every each in queue {
    if each.id == case.id { each == case }
  }

  claim gain(queue, changed, team)
    == gain(queue, accepted, team)
      + if queue.has(case) and case.team == team { change_in(changed, case) } else { 0 }

  if queue.size > 0 {
    one_more_change(queue[..queue.size - 1], accepted, changed, case, team)
  }
}
