// Proves the promise "Won't change the winner" of a real queue, under every mix of its repairs.
import ./challenge { Challenge }
import ./race { Team, wins }
import ./review { Case, DayKey, review_of }

// What the repairs of these days add to a team.
spec fn gain(queue: [Case], repaired: [DayKey], team: Text) -> Int {
  queue.sum(case => if case.team == team and repaired.has(case.id) { case.change() } else { 0 })
}

spec fn are_totals(totals: [Int], teams: [Team], queue: [Case], repaired: [DayKey]) -> Bool {
  totals.size == teams.size
    and every at, team in teams { totals[at] == team.steps + gain(queue, repaired, team.name) }
}

// `others` is whichever other cases are repaired. The two totals differ by this case's repair.
pub proof fn a_harmless_case_changes_no_winner(
  challenge: Challenge,
  case: Case,
  others: [DayKey],
  if_accepted: [Int],
  if_repaired: [Int],
) {
  require review_of(challenge) returns _

  spec (teams, queue) = (review_of(challenge).teams, review_of(challenge).queue)

  require has_ranges(teams)
  require queue.has(case) and case.stakes == :harmless and not others.has(case.id)
  require are_totals(if_accepted, teams, queue, others)
  require are_totals(if_repaired, teams, queue, others + [case.id])

  claim have_same_winners(teams, if_accepted, if_repaired)

  in_any_weighed_queue(teams, queue, case, others, if_accepted, if_repaired)
}

spec fn have_same_winners(teams: [Team], first: [Int], second: [Int]) -> Bool {
  every at in 0..teams.size {
    if wins(teams, first, at) returns won {
      if wins(teams, second, at) returns also_won { won == also_won }
    }
  }
}

// No team's range is too large to add up.
spec fn has_ranges(teams: [Team]) -> Bool {
  every team in teams {
    team.fewest_steps() returns _ and team.most_steps() returns _
  }
}

proof fn in_any_weighed_queue(
  teams: [Team],
  queue: [Case],
  case: Case,
  others: [DayKey],
  if_accepted: [Int],
  if_repaired: [Int],
) {
  require has_ranges(teams) and review.is_weighed(queue, teams)
  require teams.all_distinct(team => team.name) and queue.all_distinct(each => each.id)
  require any team in teams { team.name == case.team }
  require queue.has(case) and case.stakes == :harmless and not others.has(case.id)
  require are_totals(if_accepted, teams, queue, others)
  require are_totals(if_repaired, teams, queue, others + [case.id])
  claim have_same_winners(teams, if_accepted, if_repaired)

  prove every at, team in teams {
    race.is_possible(team, if_accepted[at])
      and race.is_possible(team, if_repaired[at])
      and if_repaired[at]
        == if_accepted[at] + if team.name == case.team { case.change() } else { 0 }
  } by {
    stays_in_range(queue, others, team)

    // Both outcomes lie in the team's range, and they differ by this one repair.
    stays_in_range(queue, others + [case.id], team)
    one_more_repair(queue, others, case, team.name)
  }

  if teams.find_where(team => team.name == case.team) is some(at) {
    race.harmless_cases_decide_nothing(teams, at, case.change(), if_accepted, if_repaired)
  }
}

proof fn stays_in_range(queue: [Case], repaired: [DayKey], team: Team) {
  spec changes = queue.filter(case => case.team == team.name).map(case => case.change())

  require is_permutation(team.changes, changes)

  claim team.changes.sum(change => min(change, 0))
    <= gain(queue, repaired, team.name)
    <= team.changes.sum(change => max(change, 0))
}

proof fn one_more_repair(queue: [Case], others: [DayKey], case: Case, team: Text) {
  require queue.all_distinct(each => each.id) and not others.has(case.id)
  require every each in queue {
    if each.id == case.id { each == case }
  }

  claim gain(queue, others + [case.id], team)
    == gain(queue, others, team)
      + if queue.has(case) and case.team == team { case.change() } else { 0 }

  if queue.size > 0 { one_more_repair(queue[..queue.size - 1], others, case, team) }
}
