// What the player's hands are doing: the tool that they hold, and where they're pointing it.
import ./play
import ./rope { Move }
import ./tools { Spot, Tool }
import ./wording

pub var tool = Tool.split
pub var aim: Spot? = none

// The first strand of a twist, while the second is being chosen.
pub var held: Int? = none

// The rope that a pointer went down on, until it comes up or something interrupts it.
var pressed: Int? = none
var hovered_die: Int? = none

// Why the last move was refused. A finger can't hover, so this stays after it lifts.
var complaint: Text? = none

live considered: Move? = if @aim is some(spot) {
  @tool.move_at(spot, @held)
} else {
  @hovered_die.map(index => Move.toggle(index))
}

live objection: Text? = if @considered is some(move) { objection_to(move) } else { @complaint }

pub live is_refused = @objection is not none

pub live hint: Text = @objection
  else if @held is not none {
    "Now press the rope to twist it with."
  } else if @tool == :split and play.shown.splits == 0 {
    "Press a die to put it in the thread, or take it out. You can still twist or trim."
  } else {
    @tool.hint
  }

// The thread as the move under the pointer would leave it.
pub live preview = if @considered is some(move) {
  play.day.after(move).thread() catch _ { play.day.thread() }
} else {
  play.shown.thread()
}

fn objection_to(move: Move) -> Text? {
  _ = play.day.after(move) catch refusal { return wording.explain(refusal, move) }
  none
}

// Strands are known by their positions, so this has to be called whenever they may have moved.
pub fn let_go() {
  @aim = none
  @held = none
  @pressed = none
  @hovered_die = none
  @complaint = none
}

pub fn choose(chosen: Tool) {
  let_go()
  @tool = chosen
}

pub fn hover_die(index: Int?) { @hovered_die = index }

pub fn aim_at(index: Int, cut: Int) {
  if not play.is_at_bench { return }
  strand = play.day.strands.get(index) else return
  @aim = Spot { index, cut: @tool.nearest_cut(strand.sides, cut) }
}

pub fn stop_aiming(index: Int) {
  if @aim?.index == index { @aim = none }
}

pub fn press(index: Int) { @pressed = index }

pub fn release(index: Int) {
  if @pressed == index and @aim?.index == index { use_tool() }
  leave(index)
}

pub fn leave(index: Int) {
  if @pressed == index { @pressed = none }
  stop_aiming(index)
}

pub fn use_tool() {
  spot = @aim else return
  if @tool.move_at(spot, @held) is some(move) { return attempt(move) }
  @held = if @held is none { spot.index } else { none }
  @complaint = none
}

pub fn attempt(move: Move) {
  play.make(move) catch refusal { @complaint = wording.explain(refusal, move) }
}
