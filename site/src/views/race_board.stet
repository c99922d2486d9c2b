// Where each team stands, and how far its open cases could move it.
import ../desk
import ../rules/impact
import ../rules/race { Chance, Team }
import ../words
import ./notices { DaysOffLine }
import ./scale { Scale }

table chance_label(chance: Chance) -> Str {
  :sure => "Ahead either way"
  :open => "Could win"
  :out  => "Behind either way"
}

pub view RaceBoard() {
  live teams = desk.current.teams
  live axis = axis_for(@teams)
  live without_rulings = impact.leaders_without_rulings(desk.current)

  <section class="race" aria-label="The race">
    <div class="summary">
      <p class="eyebrow">"{desk.challenge.name} · {words.period(desk.challenge.period)}"</p>
      <h1>{headline(@teams)}</h1>
      <p class="outlook">{outlook(@teams, desk.current.queue.size)}</p>
      <DaysOffLine/>
      if @without_rulings != race.leaders(@teams) {
        <p class="without">"{words.would_lead(@without_rulings)} without the standing rulings."</p>
      }
    </div>
    <div>
      <ol class="teams">
        for at, team in @teams {
          <Lane team={team} chance={race.chance(@teams, at)} axis={@axis}/>
        }
      </ol>
      <p class="key">
        "Steps per walker. The dot is the score now, and the band is where repairs, or an ordinary "
        "day in place of a high one, could take it."
      </p>
    </div>
  </section>
}

view Lane(team: Team, chance: Chance, axis: Scale) {
  (fewest, now, most) =
    (team.average(team.fewest_steps()), team.average(team.steps), team.average(team.most_steps()))
  range = "From {fewest.with_commas()} to {most.with_commas()}"

  <li class="chance-{chance.name}">
    <span class="team">{team.name}</span>
    <span class="track" role="img" tabindex="0" aria-label={range} data-tip={range}>
      <span
        class="band"
        style.left="{axis.at(fewest)}%"
        style.width="{axis.length(most - fewest)}%"
      ></span>
      <span class="dot" style.left="{axis.at(now)}%"></span>
    </span>
    <span class="average">{now.with_commas()}</span>
    <span class="chance">
      if not desk.current.queue.is_empty() { "{chance_label(chance)}" }
    </span>
  </li>
}

fn axis_for(teams: [Team]) -> Scale {
  low = teams.map(team => team.average(team.fewest_steps())).min() else 0
  high = teams.map(team => team.average(team.most_steps())).max() else 0
  margin = (high - low) / 25 + 1
  Scale { low: low - margin, high: high + margin }
}

fn headline(teams: [Team]) -> Text {
  lead = words.lead(race.leaders(teams))
  if is_undecided() { "{lead}, for now" } else { lead }
}

fn is_undecided() -> Bool { desk.current.queue.any(case => case.stakes != :harmless) }

fn outlook(teams: [Team], open_cases: Int) -> Text {
  if open_cases == 0 { return "No day is in doubt." }
  days = open_cases.with_noun("day is", "days are")
  if not is_undecided() {
    return "{days} in doubt, but no suggested repair can change that."
  }

  contenders =
    List.filled_by(teams.size, at => race.chance(teams, at)).count(chance => chance != :out)
  "{days} in doubt, and {contenders} teams could still win on your verdicts."
}
