// Who is winning, who still could, and which open cases have a say in it.

// What an open case would add to its team's steps if it were repaired, or if it came to an ordinary
// day. It takes one of the two, or neither.
pub data Swing { repaired: Int, ordinary: Int = 0 }

pub fn Swing.lowest(self) -> Int { min(0, min(@repaired, @ordinary)) }

pub fn Swing.highest(self) -> Int { max(0, max(@repaired, @ordinary)) }

pub spec fn Swing.allows(self, change: Int) -> Bool {
  change == 0 or change == @repaired or change == @ordinary
}

// There's a swing for each of the team's open cases.
pub data Team { key name: Text, walkers: Int, steps: Int, swings: List<Swing> = [] }
  where walkers >= 1

pub fn Team.fewest_steps(self) -> Int { @steps + @swings.sum(swing => swing.lowest()) }

pub fn Team.most_steps(self) -> Int { @steps + @swings.sum(swing => swing.highest()) }

// Teams are ranked by steps per walker, so that a small team has a chance. They're compared in
// millionths, so that a lead of one step isn't rounded away.
pub fn Team.standing(self, steps: Int) -> Int { (steps * 1_000_000).floor_div(@walkers) }

// Steps per walker as they're shown, to the nearest step.
pub fn Team.average(self, steps: Int) -> Int { (steps * 2 + @walkers) / (@walkers * 2) }

// Whether a team comes first, alone or in a tie, if the teams end with these totals.
pub fn wins(teams: [Team], totals: [Int], at: Size) -> Bool {
  require totals.size == teams.size and at < teams.size
  claim result == every other in 0..teams.size {
    teams[other].standing(totals[other]) <= teams[at].standing(totals[at])
  }

  for other, team in teams {
    if team.standing(totals[other]) > teams[at].standing(totals[at]) { return false }
  }

  true
}

pub fn winners(teams: [Team], totals: [Int]) -> List<Text> {
  require totals.size == teams.size
  claim result == first_among(teams.size, teams, totals)

  var names = List<Text>()
  for at, team in teams {
    if wins(teams, totals, at) { names.push(team.name) }
  }

  names
}

// Those of the first `count` teams that no team is ahead of.
spec fn first_among(count: Int, teams: [Team], totals: [Int]) -> [Text] {
  require 0 <= count <= teams.size and totals.size == teams.size

  if count == 0 { return [] }
  first_among(count - 1, teams, totals)
    + if comes_first(teams, totals, count - 1) { [teams[count - 1].name] } else { [] }
}

spec fn comes_first(teams: [Team], totals: [Int], at: Int) -> Bool {
  require 0 <= at < teams.size and totals.size == teams.size

  every other in 0..teams.size {
    per_walker(teams[other], totals[other]) <= per_walker(teams[at], totals[at])
  }
}

spec fn per_walker(team: Team, steps: Int) -> Int { (steps * 1_000_000).floor_div(team.walkers) }

pub fn leaders(teams: [Team]) -> List<Text> {
  claim result == first_among(teams.size, teams, teams.map(team => team.steps))

  winners(teams, teams.map(team => team.steps))
}

pub fn leaders_after(teams: [Team], at: Size, change: Int) -> List<Text> {
  require at < teams.size
  claim result == first_among(teams.size, teams, totals_after(teams, at, change))

  var totals = teams.map(team => team.steps)
  totals[at] += change
  winners(teams, totals)
}

spec fn totals_after(teams: [Team], at: Size, change: Int) -> [Int] {
  require at < teams.size

  teams.map(team => team.steps).with_item_at(at, teams[at].steps + change)
}

pub type Chance = sure | open | out

pub fn chance(teams: [Team], at: Size) -> Chance {
  require at < teams.size
  claim (result == :out) == any other in teams { always_beats(other, teams[at]) }
  claim if result != :out {
    (result == :sure)
      == every other in 0..teams.size { other == at or always_beats(teams[at], teams[other]) }
  }

  if teams.any(other => always_beats(other, teams[at])) { return :out }
  for other, team in teams {
    if other != at and not always_beats(teams[at], team) { return :open }
  }

  :sure
}

fn always_beats(team: Team, other: Team) -> Bool {
  team.standing(team.fewest_steps()) > other.standing(other.most_steps())
}

// A case is `decisive` if its repair alone or its ordinary day alone changes who leads, and
// `shared` if either moves the score of a team whose chance is open. They're in the order of the
// queue.
pub type Stakes = decisive | shared | harmless

pub fn stakes(teams: [Team], at: Size, swing: Swing) -> Stakes {
  require at < teams.size

  // A case is marked decisive just when one of its figures alone changes who leads.
  claim if teams[at].swings.has(swing) {
    (result == :decisive)
      == (changes_the_lead(teams, at, swing.repaired)
        or changes_the_lead(teams, at, swing.ordinary))
  } by {
    if swing != Swing { repaired: 0 } and chance(teams, at) != :open {
      settled_teams_keep_the_lead(teams, at, swing, swing.repaired)

      // The ordinary day lies in the team's range just as the repair does.
      settled_teams_keep_the_lead(teams, at, swing, swing.ordinary)
    }
  }

  if (swing.repaired == 0 and swing.ordinary == 0) or chance(teams, at) != :open {
    return :harmless
  }

  now = leaders(teams)
  if leaders_after(teams, at, swing.repaired) != now { return :decisive }
  if leaders_after(teams, at, swing.ordinary) != now { :decisive } else { :shared }
}

pub spec fn changes_the_lead(teams: [Team], at: Size, change: Int) -> Bool {
  require at < teams.size

  first_among(teams.size, teams, teams.map(team => team.steps))
    != first_among(teams.size, teams, totals_after(teams, at, change))
}

pub spec fn is_possible(team: Team, total: Int) -> Bool {
  team.fewest_steps() <= total <= team.most_steps()
}

// However the other cases go, no figure of a harmless one makes a team win or lose.
pub proof fn harmless_cases_decide_nothing(
  teams: [Team],
  at: Size,
  swing: Swing,
  change: Int,
  accepted: [Int],
  changed: [Int],
) {
  require at < teams.size and accepted.size == teams.size and changed.size == teams.size
  require every i in 0..teams.size {
    is_possible(teams[i], accepted[i])
      and is_possible(teams[i], changed[i])
      and changed[i] == accepted[i] + (if i == at { change } else { 0 })
  }

  require stakes(teams, at, swing) == :harmless and swing.allows(change)
  claim every i in 0..teams.size { wins(teams, accepted, i) == wins(teams, changed, i) }

  prove every i in 0..teams.size {
    stands_in_range(teams[i], accepted[i]) and stands_in_range(teams[i], changed[i])
  } by {
    more_steps_stand_higher(teams[i], accepted[i])

    // Both outcomes lie in the same ranges, so a team that's sure or out is so in each of them.
    more_steps_stand_higher(teams[i], changed[i])
  }
}

spec fn stands_in_range(team: Team, total: Int) -> Bool {
  team.standing(team.fewest_steps()) <= team.standing(total) <= team.standing(team.most_steps())
}

proof fn more_steps_stand_higher(team: Team, total: Int) {
  require is_possible(team, total)
  claim stands_in_range(team, total)
}

// Whichever figures its cases take, a team ends within its range.
pub proof fn ranges_cover_every_outcome(swings: [Swing], taken: [Int]) {
  require taken.size == swings.size
  require every i in 0..swings.size { swings[i].allows(taken[i]) }
  claim swings.sum(swing => swing.lowest()) <= taken.sum() <= swings.sum(swing => swing.highest())

  if swings.size > 0 { ranges_cover_every_outcome(swings[1..], taken[1..]) }
}

proof fn settled_teams_keep_the_lead(teams: [Team], at: Size, swing: Swing, change: Int) {
  require at < teams.size and chance(teams, at) != :open
  require teams[at].swings.has(swing) and swing.allows(change)

  spec now = teams.map(team => team.steps)
  spec after = totals_after(teams, at, change)
  claim first_among(teams.size, teams, now) == first_among(teams.size, teams, after)

  prove every team in teams { is_possible(team, team.steps) }
  prove is_possible(teams[at], teams[at].steps + change)
  prove every i in 0..teams.size {
    per_walker(teams[i], teams[i].fewest_steps())
        <= per_walker(teams[i], now[i])
        <= per_walker(teams[i], teams[i].most_steps())
      and per_walker(teams[i], teams[i].fewest_steps())
        <= per_walker(teams[i], after[i])
        <= per_walker(teams[i], teams[i].most_steps())
  }

  prove every i in 0..teams.size { comes_first(teams, now, i) == comes_first(teams, after, i) }
  prove every count in 0..=teams.size {
    first_among(count, teams, now) == first_among(count, teams, after)
  }
}

// Comparing in millionths loses nothing, for teams of up to a thousand.
pub proof fn standings_are_exact(a: Team, b: Team) {
  require a.walkers <= 1000 and b.walkers <= 1000
  claim (per_walker(a, a.steps) <= per_walker(b, b.steps))
    == (a.steps * b.walkers <= b.steps * a.walkers)

  spec (x, y) = (per_walker(a, a.steps), per_walker(b, b.steps))
  spec both = a.walkers * b.walkers
  prove x * both <= a.steps * b.walkers * 1_000_000 < (x + 1) * both
  prove y * both <= b.steps * a.walkers * 1_000_000 < (y + 1) * both
}
