// The list of cases, beside the one that's open.
import icons { Icon }
import widgets/shortcuts
import ../desk
import ../keys
import ../rules/case { Case }
import ../rules/race { Stakes }
import ../story
import ../words
import ./case_file { CaseFile }

table stakes_label(stakes: Stakes) -> Str {
  :decisive => "Could change the winner"
  :shared   => "May matter with other cases"
  :harmless => "Won't change the winner"
}

pub view QueueScreen() {
  <div class="desk">
    <nav class="queue" aria-label="Cases">
      for stakes in Stakes.all {
        cases = desk.current.queue.filter(case => case.stakes == stakes)
        <Group class="stakes-{stakes.name}" label={stakes_label(stakes)} cases={cases}/>
      }
      <Group class="settled" label="Settled" cases={desk.current.decided}/>
    </nav>
    if desk.shown_case is some(case) {
      <div>
        <CaseFile key={case.id} case={case}/>
        <KeyHints/>
      </div>
    } else {
      <div class="sheet blank">
        <Icon name={icons.party_popper}/>
        <h2 id="case-title" tabindex="-1">"The queue is clear"</h2>
        <p>"No day is waiting for a verdict, so the standings are ready to share."</p>
      </div>
    }
  </div>
}

view KeyHints() {
  <p class="hints">
    for command in keys.commands key command.keys {
      <span><shortcuts.KeyCaps keys={command.keys}/>" {command.label}"</span>
    }
  </p>
}

view Group(label: Str, cases: [Case], ...section) {
  if cases.is_empty() { return }
  <section ...>
    <h2>{label} <span>{cases.size}</span></h2>
    <div class="tickets">
      for case in cases { <Ticket case={case}/> }
    </div>
  </section>
}

pub view Ticket(case: Case, on.open) {
  <button
    class="plain ticket"
    aria-current={desk.shown_case?.id == case.id}
    on.click={
      desk.show(case.id)
      on.open()
    }
  >
    <strong>{story.title(case)}</strong>
    <span class="change">{change_text(case)}</span>
    <small>"{case.id.walker} · {words.short_date(case.id.date)}"</small>
    match case.day.ruling {
      none => if case.repair() is not none { <span class="proviso">"if repaired"</span> }
      some(:asked) => <span class="badge">"Asked"</span>
      some(:accepted) => <span class="proviso">"accepted"</span>
      some(:repaired(_)) => <span class="proviso">"repaired"</span>
      some(:agreed(_)) => <span class="proviso">"answered"</span>
    }
  </button>
}

// What the verdict did to the team's steps, or else what the repair would do.
fn change_text(case: Case) -> Text {
  words.change(
    if case.day.is_settled() { case.day.credit() - case.day.counted() } else { case.change() }
  )
}
