import icons { Icon }
import widgets/toasts
import widgets/tooltips
import ./desk
import ./views/queue { QueueScreen }
import ./views/race_board { RaceBoard }

view Page() {
  <div class="page">
    <header class="masthead">
      <span class="title"><Icon name={icons.footprints}/>"Did Those Steps Count"</span>
      <div class="tools">
        <button class="ghost" disabled={not desk.can_undo} on.click={desk.undo_last()}>
          <Icon name={icons.undo_2}/>"Undo"
        </button>
      </div>
    </header>
    <main class="screen">
      <RaceBoard/>
      <QueueScreen/>
    </main>
    <toasts.ToastList/>
    <tooltips.Tooltips/>
  </div>
}
