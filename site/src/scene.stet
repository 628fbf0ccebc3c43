// The picture of the giant at work, with what he has to say.
import ./giant { Giant }
import ./hands
import ./harbor { Backdrop, Foreground }
import ./play
import ./remarks { Remark }
import ./replay
import ./threading { Threading }

live remark: Remark = if replay.landed is some(attempt) {
  remarks.on_landing(attempt, is_open: play.day.is_open())
} else if replay.attempt is not none {
  remarks.on_tumble
} else {
  remarks.on_bench(play.day, hands.tool)
}

table time_of_day(needles_done: Int) -> Literal {
  0     => "dawn"
  1..=4 => "noon"
  5..=6 => "evening"
  else  => "dusk"
}

pub view Scene() {
  live done = play.shown.outcomes.size

  <section class="scene panel" aria-label="The giant">
    <div class="sky {time_of_day(@done)}">
      <svg
        viewBox="0 0 500 340"
        preserveAspectRatio="xMidYMax meet"
        role="img"
        aria-label="The giant tailor looks {@remark.mood.name}"
      >
        <Backdrop progress={F64(@done) / F64(play.shown.needles.size)}/>
        <Giant mood={@remark.mood}/>
        if play.shown.offered() is some(needle) {
          <Threading
            needle={needle}
            start={play.shown.start()}
            thread={play.shown.thread()}
            rolled={replay.landed?.total()}
            is_trying={replay.attempt is not none}
          />
        }
        <Foreground/>
      </svg>
    </div>
    <p id="remark"><span>"“{@remark.words}”"</span></p>
  </section>
}
