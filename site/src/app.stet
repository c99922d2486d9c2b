import icons { Icon }
import widgets/tabs
import widgets/toasts
import widgets/tooltips
import ./desk { Screen }
import ./views/importing { ImportDialog }
import ./views/queue { QueueScreen }
import ./views/race_board { RaceBoard }
import ./views/records { RecordsScreen }
import ./views/standings { StandingsScreen }

var is_importing = false

view Page() {
  <div class="page">
    <Masthead/>
    <main>
      <tabs.Panel id="screens" class="screen">
        <RaceBoard/>
        match desk.screen {
          :queue => <QueueScreen/>
          :standings => <StandingsScreen/>
          :records => <RecordsScreen/>
        }
      </tabs.Panel>
    </main>
    if @is_importing { <ImportDialog on.close={@is_importing = false}/> }
    <toasts.ToastList/>
    <tooltips.Tooltips/>
  </div>
}

view Masthead() {
  <header class="masthead">
    <span class="title"><Icon name={icons.footprints}/>"Did Those Steps Count"</span>
    <tabs.Tabs
      id="screens"
      aria-label="Screens"
      items={Screen.all}
      selected={desk.screen}
      on.select={desk.go_to(value)}
    >
      view label(screen) { {screen.label} }
    </tabs.Tabs>
    <div class="tools">
      <button class="ghost" disabled={not desk.can_undo} on.click={desk.undo_last()}>
        <Icon name={icons.undo_2}/>"Undo"
      </button>
      <button on.click={@is_importing = true}><Icon name={icons.upload}/>"Import records"</button>
    </div>
  </header>
}
