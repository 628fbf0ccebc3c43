import widgets/tooltips
import ./bench { Bench }
import ./chart { Chart }
import ./hands
import ./play
import ./tray { Tray }

view Page() {
  <main class="light">
    <header class="masthead"><h1>"The Giant Threads a Needle"</h1></header>
    if play.shown.offered() is some(needle) {
      <Chart
        needle={needle}
        thread={play.shown.thread()}
        preview={hands.preview}
        rolled={play.landed?.total()}
      />
      <div class="worktop">
        <Bench/>
        if play.attempt is some(attempt) { <Tray attempt={attempt}/> }
      </div>
    }
    <tooltips.Tooltips/>
  </main>
}
