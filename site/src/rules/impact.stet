// What standing rulings do to the days and to the race, or what they would do.
import ./case { Case }
import ./challenge { Challenge, StandingRuling }
import ./changes { Change }
import ./race
import ./review { Review, review_of }

pub fn days_under(given: StandingRuling, review: Review) -> List<Case> {
  review.habitual.filter(case => case.day.standing_ruling == given)
}

// What these days' rulings add to their counts.
pub fn change_on(cases: [Case]) -> Int { cases.sum(case => case.day.credit() - case.day.counted()) }

// Who would lead if the days that standing rulings settle still had their counts.
pub fn leaders_without_rulings(review: Review) -> List<Text> {
  totals = review.teams.map(
    team => team.steps - change_on(review.habitual.filter(case => case.team == team.name))
  )
  race.winners(review.teams, totals)
}

// The days that a standing ruling settles in `after`, and none did in `before`.
fn newly_settled(before: Review, after: Review) -> List<Case> {
  already = Set.of(before.habitual.map(case => case.id))
  after.habitual.filter(case => not already.has(case.id))
}

// The same for an import that she hasn't confirmed. It's none if no ruling would stand after it.
pub fn settled_by_import(change: Change, challenge: Challenge, now: Review) -> List<Case>? {
  if challenge.standing_rulings.is_empty() { return none }
  var imported = copy challenge
  changes.apply(edit imported, change)
  if imported.standing_rulings.is_empty() { return none }
  newly_settled(now, review_of(imported))
}

// `change` is from the scores as they are now, so it allows for any ruling that this one displaces.
pub data Forecast {
  days: List<Case>,
  // How many of those days a standing ruling settles already.
  taken_over: Int,
  change: Int,
  leaders: List<Text>,
  changes_nothing: Bool,
}

pub fn forecast(given: StandingRuling, challenge: Challenge, now: Review) -> Forecast {
  var ruled = copy challenge
  changes.apply(edit ruled, :give(given))
  after = review_of(ruled)
  days = days_under(given, after)
  Forecast {
    taken_over: days.size - newly_settled(now, after).size,
    days,
    change: change_on(after.habitual) - change_on(now.habitual),
    leaders: race.leaders(after.teams),
    changes_nothing: ruled == challenge,
  }
}
