fn team(name: Str, steps: Int, changes: [Int] = [], walkers: Int = 1) -> Team {
  Team { name, walkers, steps, changes }
}

test "teams are ranked by steps per walker, to the last step" {
  expect leaders([team("Big", 900, walkers: 3), team("Small", 400)]) == ["Small"]
  expect leaders([team("Red", 901, walkers: 3), team("Blue", 900, walkers: 3)]) == ["Red"]
  expect leaders([team("Red", 900, walkers: 3), team("Blue", 300)]) == ["Red", "Blue"]
  expect leaders([]).is_empty()
}

test "a repair that takes the lead, loses it or ties is decisive" {
  teams = [team("Red", 1000, [-200, -100, -99]), team("Blue", 900, [150])]
  expect stakes(teams, 0, -200) == :decisive
  expect stakes(teams, 0, -100) == :decisive
  expect stakes(teams, 0, -99) == :shared
  expect stakes(teams, 1, 150) == :decisive
}

test "small cases matter if together they could close the gap" {
  expect stakes([team("Red", 1000, [-60, -60]), team("Blue", 900)], 0, -60) == :shared
  expect stakes([team("Red", 1000, [-60, -39]), team("Blue", 900)], 0, -60) == :harmless
}

test "a huge case is harmless in a team that can't win" {
  teams = [team("Red", 1000, [-200]), team("Blue", 900), team("Green", 850, [-800])]
  expect chance(teams, 2) == :out
  expect stakes(teams, 2, -800) == :harmless
}
