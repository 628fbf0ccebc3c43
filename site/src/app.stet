import widgets/tooltips
import ./bench { Bench }
import ./chart { Chart }
import ./hands
import ./ledger
import ./needle_case { NeedleCase }
import ./play
import ./tray { Tray }

view Page() {
  <main class="light">
    <Masthead/>
    <NeedleCase day={play.settled}/>
    if play.shown.offered() is some(needle) {
      <Chart
        needle={needle}
        thread={play.shown.thread()}
        preview={hands.preview}
        rolled={play.landed?.total()}
      />
      <div class="worktop">
        <Bench/>
        if play.attempt is some(attempt) { <Tray attempt={attempt}/> }
      </div>
    }
    <tooltips.Tooltips/>
  </main>
}

view Masthead() {
  live coins = ledger.coins(play.settled)

  <header class="masthead">
    <h1>"The Giant Threads a Needle"</h1>
    <p class="purse">
      <b id="purse" class="coin" key={@coins}>"{@coins}"</b><span>"coins earned"</span>
    </p>
  </header>
}
