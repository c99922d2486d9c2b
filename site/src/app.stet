import icons { Icon }
import widgets/tooltips
import ./views/queue { QueueScreen }
import ./views/race_board { RaceBoard }

view Page() {
  <div class="page">
    <header class="masthead">
      <span class="title"><Icon name={icons.footprints}/>"Did Those Steps Count"</span>
    </header>
    <main class="screen">
      <RaceBoard/>
      <QueueScreen/>
    </main>
    <tooltips.Tooltips/>
  </div>
}
