// The picture of the giant at work, with what he has to say.
import ./giant { Giant }
import ./play
import ./remarks { Remark }

live remark: Remark = if play.landed is some(attempt) {
  remarks.on_landing(attempt)
} else if play.attempt is not none {
  remarks.on_tumble
} else {
  remarks.on_bench(play.day)
}

pub view Scene() {
  <section class="scene panel" aria-label="The giant">
    <div class="sky">
      <svg
        viewBox="0 0 500 340"
        preserveAspectRatio="xMidYMax meet"
        role="img"
        aria-label="The giant tailor looks {@remark.mood.name}"
      >
        <Giant mood={@remark.mood}/>
      </svg>
    </div>
    <p id="remark">"“{@remark.words}”"</p>
  </section>
}
