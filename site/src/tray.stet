// The tray that the thread's dice are rolled in.
import ./die_shape { DieShape }
import ./ledger { Attempt }
import ./play
import ./presses
import ./replay
import ./wording

pub view Tray(attempt: Attempt) {
  var blur = 0
  live has_landed = replay.landed is not none
  live is_open = @has_landed and play.day.is_open()

  // This is the same however the dice fall, so the button doesn't give them away as they tumble.
  live is_last =
    play.day.offered() is none or (play.day.is_open() and ledger.needles_to_come(play.day) == 0)

  task flicker {
    run while not @has_landed

    loop {
      await sleep(110ms)
      @blur += 1
    }
  }

  fn move_on(event: PointerEvent) {
    replay.move_on()
    presses.forbid_double_click(event)
    if play.is_at_bench { Window.focus("strands") }
  }

  <section
    class="tray panel"
    aria-label="Your roll"
    class.tumbling={not @has_landed}
    class.won={replay.landed?.fit() == :through}
  >
    <h2 id="verdict" role="status">
      if @has_landed { {wording.verdict(attempt)} } else { "Steady…" }
      if @is_open { " {wording.splice_offer(attempt.needle)}" }
    </h2>
    <div class="felt">
      if attempt.is_splice() { <b id="start">"{attempt.start} +"</b> }
      for at, die in attempt.dice key at {
        // 23 shares no factor with any die's sides, so the blur visits every face.
        face = if @has_landed { die.face } else { (@blur + at) * 23 % die.sides + 1 }
        <figure>
          <div class="face" style.animation-delay="{at * -130}ms" role="img" aria-label="{face}">
            <DieShape sides={die.sides} label="{face}"/>
          </div>
          <figcaption>"d{die.sides}"</figcaption>
        </figure>
      }
      <b id="total">
        if @has_landed { "= {attempt.total()}" }
      </b>
    </div>
    <footer>
      <p id="used">"{attempt.thread().sum()} sides of rope are used up."</p>
      <button
        class="primary big"
        disabled={not @has_landed}
        autofocus={@has_landed}
        on.click={move_on(event)}
      >
        if @is_open {
          "Back to the bench"
        } else if @is_last {
          "Count the coins"
        } else {
          "Next needle"
        }
      </button>
    </footer>
  </section>
}
