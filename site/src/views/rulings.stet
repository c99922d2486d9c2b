// The standing rulings, each with the days that it settles folded under it.
import icons { Icon }
import widgets/toasts
import ../desk
import ../rules/challenge { StandingRuling }
import ../rules/impact
import ../story
import ../words
import ./case_file { focus_case }
import ./queue { Ticket }

pub view RulingList() {
  live rulings =
    desk.challenge.standing_rulings.sorted_by(given => (Int(given.habit), given.walker else ""))

  if @rulings.is_empty() { return }
  <section class="sheet rulings">
    <h2>"Standing rulings"</h2>
    <ul>
      for given in @rulings key (given.habit, given.walker) { <Entry given={given}/> }
    </ul>
  </section>
}

view Entry(given: StandingRuling) {
  var is_open = false
  live days = impact.days_under(given, desk.current)

  what = "the ruling on {story.habit_name(given.habit)} for {story.whom(given)}"

  <li>
    <div class="terms">
      <strong>"For {story.whom(given)}: {story.stance_name(given.habit, given.stance)}"</strong>
      <small class="muted">"On {story.habit_name(given.habit)}"</small>
    </div>
    <button
      class="ghost small fold"
      aria-expanded={@is_open}
      disabled={@days.is_empty()}
      on.click={@is_open = not @is_open}
    >
      <Icon name={if @is_open { icons.chevron_down } else { icons.chevron_right }}/>
      "{@days.size.with_noun("day", "days")}, {words.change(impact.change_on(@days))} steps"
    </button>
    <button
      class="small withdraw"
      aria-label="Withdraw {what}"
      on.click={
        toasts.show("Withdrew {what}. Undo brings it back.")
        desk.withdraw(given)
      }
    >
      "Withdraw"
    </button>
    if @is_open and not @days.is_empty() {
      <div class="days">
        for case in @days { <Ticket case={case} on.open={focus_case()}/> }
      </div>
    }
  </li>
}
