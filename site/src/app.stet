import widgets/tooltips
import ./bench { Bench }
import ./chart { Chart }
import ./hands
import ./play

view Page() {
  <main class="light">
    <header class="masthead"><h1>"The Giant Threads a Needle"</h1></header>
    if play.day.offered() is some(needle) {
      <Chart needle={needle} thread={play.day.thread()} preview={hands.preview}/>
      <Bench/>
    }
    <tooltips.Tooltips/>
  </main>
}
