import icons { Icon }
import widgets/dialog
import widgets/shortcuts
import widgets/tabs
import widgets/toasts
import widgets/tooltips
import ./desk { Screen }
import ./keys
import ./rules/case { Case }
import ./views/importing { ImportDialog }
import ./views/notices { NoRecords, Notices }
import ./views/queue { QueueScreen }
import ./views/race_board { RaceBoard }
import ./views/records { RecordsScreen }
import ./views/ruling_form
import ./views/rulings { RulingList }
import ./views/settings { SettingsDialog }
import ./views/standings { StandingsScreen }
import ./views/verdicts

// Nothing but Undo goes around desk.save, which makes no verdict unless it's asked for one.
claim never uses Storage.set except [desk.save, desk.undo_last]

// Only the verdict controls and their keys ask for one. So importing, removing or any other handler
// never does.
claim before desk.save(change) {
  if change is :decide(verdict) { Case.verdict returned verdict }
}

claim never uses Case.verdict except [verdicts.Verdicts, keys.run]

// In the same way, only its own dialog gives a standing ruling.
claim before desk.save(change) {
  if change is :give(given) { Case.standing_ruling returned given }
}

claim never uses Case.standing_ruling except [ruling_form.RulingDialog]

// Starting over may lose anything, so no handler does it without her leave.
claim before desk.save(change) {
  if change is :start_over(_) { settings.may_discard returned true }
}

type Overlay = importing | settings

var overlay: Overlay? = none

view Page() {
  var listener = shortcuts.Listener()

  <div
    class="page"
    on.keydown={if @listener.press(event, keys.commands) is some(id) { keys.run(id) }}
  >
    <Masthead/>
    <main>
      <tabs.Panel id="screens" class="screen">
        <Notices/>
        has_teams = not desk.current.teams.is_empty()
        if has_teams { <RaceBoard/> }
        match desk.screen {
          :queue | :standings if not has_teams => <NoRecords on.start={@overlay = :importing}/>
          :queue => <QueueScreen/>
          :standings => <StandingsScreen/>
          :records => <RecordsScreen/>
        }
        if desk.screen == :queue { <RulingList/> }
      </tabs.Panel>
    </main>
    if @overlay is some(shown) {
      match shown {
        :importing => <ImportDialog on.close={@overlay = none}/>
        :settings => <SettingsDialog on.close={@overlay = none}/>
      }
    }
    <dialog.ConfirmDialog/>
    <toasts.ToastList/>
    <tooltips.Tooltips/>
  </div>
}

view Masthead() {
  <header class="masthead">
    <span class="title"><Icon name={icons.footprints}/>"Did Those Steps Count"</span>
    <tabs.Tabs
      id="screens"
      aria-label="Screens"
      items={Screen.all}
      selected={desk.screen}
      on.select={desk.go_to(value)}
    >
      view label(screen) { {screen.label} }
    </tabs.Tabs>
    <div class="tools">
      <button class="ghost" disabled={not desk.can_undo} on.click={desk.undo_last()}>
        <Icon name={icons.undo_2}/><span>"Undo"</span>
      </button>
      <button class="ghost" on.click={@overlay = :settings}>
        <Icon name={icons.calendar_cog}/><span>"Settings"</span>
      </button>
      <button on.click={@overlay = :importing}>
        <Icon name={icons.upload}/><span>"Import records"</span>
      </button>
    </div>
  </header>
}
