// The organizer's choices on a case, each with what it would do to the race.
import icons { Icon }
import ../desk
import ../rules/case { Case }
import ../rules/challenge { Ruling }
import ../rules/race
import ../story
import ../words
import ./asking { AnswerForm, AskDialog }
import ./case_file { focus_case }
import ./ruling_form { HabitOffer }

pub view Verdicts(case: Case) {
  <footer class="verdicts">
    if case.day.ruling is some(ruling) { <Outcome case={case} ruling={ruling}/> }
    if case.day.is_reopened and case.day.ruling is none {
      <p class="reopened">"You reopened this day, so it waits for you."</p>
    }
    if not case.day.is_settled() { <Choices case={case}/> }
    if case.habit() is some(habit) { <HabitOffer case={case} habit={habit}/> }
  </footer>
}

view Choices(case: Case) {
  var is_asking = false

  advice = story.advice(case)

  <div class="choices">
    <Choice
      label="Accept the claim"
      is_advised={advice is some(:accept)}
      on.choose={desk.decide(case, :accepted)}
    >
      <span>{story.describe_claim(case)}</span>
      <Effect case={case} ruling={:accepted}/>
    </Choice>
    if case.repair() is some(repair) and story.describe_repair(case) is some(description) {
      <Choice
        label="Take the repair"
        is_advised={advice is some(:repair)}
        on.choose={desk.decide(case, :repaired(repair))}
      >
        <span>{description}</span>
        <Effect case={case} ruling={:repaired(repair)}/>
      </Choice>
    }
    if case.day.ruling is some(:asked) {
      <AnswerForm case={case}/>
    } else {
      <Choice
        label="Ask the walker"
        is_advised={advice is some(:ask)}
        on.choose={@is_asking = true}
      >
        <span>"Draft a friendly note."</span>
        <small>"Nothing changes meanwhile."</small>
      </Choice>
    }
  </div>
  if @is_asking { <AskDialog case={case} on.close={@is_asking = false}/> }
}

view Choice(label: Str, is_advised: Bool, on.choose, children: view()) {
  <button class="plain choice" class.advised={is_advised} on.click={on.choose()}>
    <strong>{label}</strong>
    if is_advised { <em>"Suggested"</em> }
    children()
  </button>
}

view Effect(case: Case, ruling: Ruling) {
  leaders = desk.current.leaders_if(case, ruling)

  if leaders == race.leaders(desk.current.teams) {
    <small>"The lead doesn't change."</small>
  } else {
    <small class="upset">"Then {words.lead(leaders)}."</small>
  }
}

view Outcome(case: Case, ruling: Ruling) {
  <div class="outcome">
    <Icon name={if ruling is :asked { icons.hourglass } else { icons.circle_check }}/>
    <p role="status">{story.describe_ruling(case, ruling)}</p>
    <button on.click={desk.reopen(case.id)}>
      if ruling is :asked { "Stop waiting" } else { "Reopen" }
    </button>
    <button
      class="primary"
      on.click={
        desk.go_on()
        focus_case()
      }
    >
      if desk.current.queue.is_empty() { "Finish" } else { "Next case" }
    </button>
  </div>
}
