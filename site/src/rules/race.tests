fn team(name: Str, steps: Int, changes: [Int] = [], walkers: Int = 1) -> Team {
  Team { name, walkers, steps, swings: changes.map(by_repair) }
}

fn by_repair(change: Int) -> Swing { Swing { repaired: change } }

test "teams are ranked by steps per walker, to the last step" {
  expect leaders([team("Big", 900, walkers: 3), team("Small", 400)]) == ["Small"]
  expect leaders([team("Red", 901, walkers: 3), team("Blue", 900, walkers: 3)]) == ["Red"]
  expect leaders([team("Red", 900, walkers: 3), team("Blue", 300)]) == ["Red", "Blue"]
  expect leaders([]).is_empty()
}

test "a repair that takes the lead, loses it or ties is decisive" {
  teams = [team("Red", 1000, [-200, -100, -99]), team("Blue", 900, [150])]
  expect stakes(teams, 0, by_repair(-200)) == :decisive
  expect stakes(teams, 0, by_repair(-100)) == :decisive
  expect stakes(teams, 0, by_repair(-99)) == :shared
  expect stakes(teams, 1, by_repair(150)) == :decisive
}

test "small cases matter if together they could close the gap" {
  expect stakes([team("Red", 1000, [-60, -60]), team("Blue", 900)], 0, by_repair(-60)) == :shared
  expect stakes([team("Red", 1000, [-60, -39]), team("Blue", 900)], 0, by_repair(-60)) == :harmless
}

test "a huge case is harmless in a team that can't win" {
  teams = [team("Red", 1000, [-200]), team("Blue", 900), team("Green", 850, [-800])]
  expect chance(teams, 2) == :out
  expect stakes(teams, 2, by_repair(-800)) == :harmless
}

test "a case takes its repair or its ordinary day, and never both" {
  swing = Swing { repaired: -60, ordinary: -99 }
  red = Team { ..team("Red", 1000), swings: [swing] }
  expect (red.fewest_steps(), red.most_steps()) == (901, 1000)
  expect stakes([red, team("Blue", 900)], 0, swing) == :harmless
  expect stakes([red, team("Blue", 901)], 0, swing) == :decisive
}
