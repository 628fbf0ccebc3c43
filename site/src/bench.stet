// The workbench, where the rope is laid out.
import icons { Icon }
import ./die_shape { DieShape }
import ./game { Game }
import ./hands
import ./history
import ./needles { Needle }
import ./play
import ./presses
import ./rope
import ./strand_view { StrandView }
import ./tools { Tool }
import ./wording

pub view Bench() {
  live is_open = play.shown.is_open()

  <section class="bench panel" aria-label="Your rope" class.covered={not play.is_at_bench}>
    <Toolbar/>
    <ul id="strands" class="strands" tabindex="-1">
      for index, strand in play.shown.strands key index {
        <StrandView index={index} strand={strand}/>
      }
    </ul>
    if @is_open and play.shown.offered() is some(needle) {
      <FirstRoll day={play.shown} needle={needle}/>
    }
    <footer>
      <Budget day={play.shown}/>
      <button
        data-tip={
          if @is_open {
            "Keep your rope, and count this needle as a miss"
          } else {
            "Keep your rope and splits, and go on to the next needle"
          }
        }
        on.click={
          play.pass()
          presses.forbid_double_click(event)
        }
      >
        if @is_open { "Let it go" } else { "Pass this needle" }
      </button>
      <button class="primary big" disabled={not play.can_roll} on.click={play.roll()}>
        <Icon name={icons.dices}/>
        if @is_open { "Roll the splice" } else { "Roll the thread" }
      </button>
    </footer>
  </section>
}

view FirstRoll(day: Game, needle: Needle) {
  <div class="first-roll" role="group" aria-label="Your first roll">
    <div class="faces">
      for at, die in day.open_roll key at {
        <span role="img" aria-label="d{die.sides}, showing {die.face}">
          <DieShape sides={die.sides} label="{die.face}"/>
        </span>
      }
    </div>
    <p id="gap">
      <b>"You rolled {day.start()}, short by {day.gap()}."</b>
      " {wording.splice_offer(needle)}"
    </p>
    <p id="obstacle" role="status">{wording.splice_obstacle(day) else ""}</p>
  </div>
}

view Budget(day: Game) {
  live used = day.thread().sum()
  live owned = rope.total_sides(day.strands)

  <div class="budget">
    <p id="cost">
      "This thread uses " <b>"{@used}"</b> " of your " <b>"{@owned}"</b> " sides of rope."
    </p>
    <p id="left">{wording.spare_rope(day)}</p>
  </div>
}

view Toolbar() {
  // The press disables the button, which would leave a keyboard with nothing in focus. Moving the
  // focus can scroll the page, so a tap or a click doesn't.
  fn reset_rope(is_by_key: Bool) {
    play.reset_rope()
    if is_by_key { Window.focus("strands") }
  }

  <header>
    <div class="segmented" role="group" aria-label="Tool">
      for tool in Tool.all {
        <button aria-pressed={hands.tool == tool} on.click={hands.choose(tool)}>
          match tool {
            :split => <Icon name={icons.split}/>
            :twist => <Icon name={icons.merge}/>
            :trim => <Icon name={icons.scissors}/>
          }
          {tool.label}
        </button>
      }
    </div>
    <b id="splits" class.spent={play.shown.splits == 0}>
      "{play.shown.splits.with_noun("split", "splits")} left"
    </b>
    <p id="hint" role="status" class.refused={hands.is_refused}><span>{hands.hint}</span></p>
    <div class="take-back">
      <button class="ghost" disabled={not history.can_undo} on.click={play.take_back()}>
        <Icon name={icons.undo_2}/>"Undo"
      </button>
      <button
        class="ghost"
        disabled={not play.can_reset}
        on.click={reset_rope(presses.is_by_key(event))}
      >
        <Icon name={icons.rotate_ccw}/>"Reset rope"
      </button>
    </div>
  </header>
}
