// Asking a walker about a day, and entering what they say.
import widgets/dialog
import widgets/toasts
import ../desk
import ../letter
import ../rules/case { Case }
import ../rules/sheet

pub view AskDialog(case: Case, on.close) {
  var message = letter.draft(case)
  var could_not_copy = false

  action copy_and_wait() {
    skip if running

    @could_not_copy = not await Clipboard.write(@message)
    if @could_not_copy { return }
    toasts.show("Copied. Paste it into a message to {case.id.walker}.")
    desk.decide(case, :asked)
    await on.close()
  }

  <dialog.AlertDialog class="roomy" aria-label="Ask the walker" on.close={on.close()}>
    <form on.submit={copy_and_wait()}>
      <h2>"Ask {case.id.walker}"</h2>
      <label>"Message" <textarea rows="7" value={edit @message}></textarea></label>
      <p class="muted">"This page sends nothing. Their steps keep counting while you wait."</p>
      if @could_not_copy {
        <p class="alert warning" role="alert">
          "This browser wouldn't copy it. Select the text and copy it yourself."
        </p>
      }
      <footer>
        <button type="button" class="ghost" on.click={on.close()}>"Cancel"</button>
        <button
          type="button"
          on.click={
            desk.decide(case, :asked)
            on.close()
          }
        >
          "Just mark as asked"
        </button>
        <button class="primary">"Copy and mark as asked"</button>
      </footer>
    </form>
  </dialog.AlertDialog>
}

pub view AnswerForm(case: Case) {
  var typed = ""
  var problem = ""

  fn enter() {
    steps = sheet.read_steps(@typed) else {
      @problem = "Enter a whole number of steps."
      return
    }

    if case.day.ceiling() is some(most) and steps > most {
      @problem = "The devices measured {most.with_commas()}, counting each minute once. For steps "
        + "that they missed, add a record by hand."
      return
    }

    desk.decide(case, :agreed(steps))
  }

  <form class="answer" on.submit={enter()}>
    <label>
      "Their count for the day"
      <input inputmode="numeric" value={edit @typed} on.input={@problem = ""}/>
    </label>
    <button>"Use it"</button>
    if case.day.is_off {
      <small>"On a day off it scores nothing. Only the spread does."</small>
    }
    if not @problem.is_empty() { <small class="danger" role="alert">{@problem}</small> }
  </form>
}
