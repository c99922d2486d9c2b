// Gives a standing ruling from a case, and says what it would do before it's given.
import icons { Icon }
import widgets/dialog
import ../desk
import ../rules/case { Case }
import ../rules/challenge { Habit, Stance, StandingRuling }
import ../rules/impact { Forecast }
import ../rules/race
import ../story
import ../words

pub view HabitOffer(case: Case, habit: Habit) {
  var is_ruling = false

  <div class="offer">
    <button class="small" on.click={@is_ruling = true}>
      <Icon name={icons.repeat}/>"Rule on this habit"
    </button>
    <small class="muted">"Decide once for days like this, past and still to come."</small>
  </div>
  if @is_ruling {
    <RulingDialog case={case} habit={habit} on.close={@is_ruling = false}/>
  }
}

pub view RulingDialog(case: Case, habit: Habit, on.close) {
  var is_for_everyone = false
  var stance = Stance.accept
  live given = case.standing_ruling(habit, @stance, @is_for_everyone)
  live forecast = impact.forecast(@given, desk.challenge, desk.current)

  fn submit() {
    desk.give(case.id, case.standing_ruling(habit, @stance, @is_for_everyone))
    on.close()
  }

  <dialog.AlertDialog class="roomy" aria-label="Standing ruling" on.close={on.close()}>
    <form on.submit={submit()}>
      <h2>"A standing ruling on {story.habit_name(habit)}"</h2>
      <div class="pair">
        <fieldset>
          <legend>"Whom is it for?"</legend>
          <Option name="whom" is_chosen={not @is_for_everyone} on.choose={@is_for_everyone = false}>
            "Just {case.id.walker}"
          </Option>
          <Option name="whom" is_chosen={@is_for_everyone} on.choose={@is_for_everyone = true}>
            "Everyone"
          </Option>
        </fieldset>
        <fieldset>
          <legend>"What does it say?"</legend>
          for choice in Stance.all {
            <Option name="stance" is_chosen={@stance == choice} on.choose={@stance = choice}>
              {story.stance_name(habit, choice)}
            </Option>
          }
        </fieldset>
      </div>
      <Preview case={case} given={@given} forecast={@forecast}/>
      <p class="muted">
        "It also covers days that are still to come"
        if @is_for_everyone { ", and walkers who join later" }
        ". It leaves you any day that's very big or has an impossible pace, and any that you've "
        "decided or asked about."
      </p>
      <footer>
        <button type="button" class="ghost" on.click={on.close()}>"Cancel"</button>
        <button class="primary" disabled={@forecast.changes_nothing}>"Give the ruling"</button>
      </footer>
    </form>
  </dialog.AlertDialog>
}

view Option(name: Literal, is_chosen: Bool, on.choose, children: view()) {
  <label>
    <input type="radio" name={name} checked={is_chosen} on.change={on.choose()}/>children()
  </label>
}

view Preview(case: Case, given: StandingRuling, forecast: Forecast) {
  rulings = desk.challenge.standing_rulings
  outranking = rulings
    .filter(other => given.walker is none and other.habit == given.habit)
    .filter_map(other => other.walker)

  <ul class="forecast" aria-live="polite">
    <li>
      <b>
        "It would settle {forecast.days.size.with_noun("day", "days")}, and "
        "{words.change_steps(forecast.change)}."
      </b>
    </li>
    if forecast.leaders.sorted() == race.leaders(desk.current.teams).sorted() {
      <li>"{words.would_lead(forecast.leaders)}, as now."</li>
    } else {
      <li class="upset">"{words.would_lead(forecast.leaders)}."</li>
    }
    if forecast.changes_nothing {
      <li>"You've already given this ruling."</li>
    } else {
      if rulings.first_where(other => given.replaces(other)) is some(earlier) {
        <li>"It replaces your earlier “{story.stance_name(earlier.habit, earlier.stance)}”."</li>
      }
      if forecast.taken_over > 0 {
        <li>"A standing ruling already settles {forecast.taken_over} of those days."</li>
      }
    }
    if not outranking.is_empty() {
      <li>"What you ruled for {words.list(outranking)} still comes first."</li>
    }
    if not forecast.days.any(other => other.id == case.id) {
      <li>"The day that you have open would stay as it is."</li>
    }
  </ul>
}
