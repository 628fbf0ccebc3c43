import icons { Icon }
import widgets/dialog
import widgets/floating
import widgets/tooltips
import ./bench { Bench }
import ./chart { Chart }
import ./dice
import ./game
import ./hands
import ./help { Help }
import ./ledger
import ./needle_case { NeedleCase }
import ./play
import ./presses
import ./replay
import ./saves
import ./scene { Scene }
import ./sound
import ./summary { Summary }
import ./tray { Tray }

// These cover every handler, action and task, including any that's added later. Nothing records a
// roll that wasn't thrown.
claim never uses game.Game.roll except [dice.roll]

// Nothing takes back a roll, short of starting a whole day over. Only the summary and the New day
// button do that.
claim never uses Storage.set except [saves.replace_day, saves.save_best, sound.toggle_muting]
claim never uses saves.replace_day except [saves.save_step, saves.save_new_day]
claim never uses saves.save_best except [play.go_to, play.start, saves.save_again]
claim never uses saves.save_new_day except [play.start]
claim never uses play.start except [Summary, ask_for_new_day]

view Page() {
  <main class="light" on.pointerdown={presses.begin(event)} on.keydown={help.hear_key(event)}>
    <presses.Listener on.pinch={hands.clear_preview()}/>
    <Masthead/>
    <NeedleCase day={play.settled}/>
    <Scene/>
    if play.shown.offered() is some(needle) {
      <Chart
        needle={needle}
        start={play.shown.start()}
        thread={play.shown.thread()}
        preview={hands.preview}
        rolled={replay.landed?.total()}
      />
      <div class="worktop">
        <Bench/>
        if replay.attempt is some(attempt) { <Tray attempt={attempt}/> }
      </div>
    } else {
      <Summary day={play.day}/>
    }
    <Help/>
    <dialog.ConfirmDialog/>
    <tooltips.Tooltips placement={floating.Placement { side: :top, align: :center }}/>
  </main>
}

action ask_for_new_day() {
  skip if running

  is_sure = play.shown.offered() is none
    or await dialog.confirm(
      "Give up on this day?",
      detail: "You'll start over with new needles and fresh rope.",
      accept: "Start over",
      decline: "Keep playing",
    )
  if is_sure { play.start_new_day() }
}

view Masthead() {
  live coins = ledger.coins(play.settled)

  <header class="masthead">
    <h1>"The Giant Threads a Needle"</h1>
    <p class="purse">
      <b id="purse" class="coin" key={@coins}>"{@coins}"</b><span>"coins earned"</span>
    </p>
    <button
      class="ghost icon"
      aria-label="Mute"
      aria-pressed={sound.is_muted}
      data-tip="Mute"
      on.click={sound.toggle_muting()}
    >
      <Icon name={if sound.is_muted { icons.volume_x } else { icons.volume_2 }}/>
    </button>
    <button class="ghost icon" aria-label="New day" data-tip="New day" on.click={ask_for_new_day()}>
      <Icon name={icons.sunrise}/>
    </button>
    <button class="ghost" aria-label="How to play" on.click={help.open()}>
      <Icon name={icons.circle_question_mark}/><span class="wide-only">"How to play"</span>
    </button>
  </header>
}
