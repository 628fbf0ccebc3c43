// What the player's hands are doing: the tool that they hold, and where they're pointing it.
import ./play
import ./presses
import ./rope { Move }
import ./tools { Spot, Tool }
import ./wording

pub var tool = Tool.split
pub var aim: Spot? = none

// The first strand of a twist, while the second is being chosen.
pub var held: Int? = none

var hovered_die: Int? = none

// Why the last move was refused. A finger can't hover, so this stays after it lifts.
var complaint: Text? = none

live considered: Move? = if @aim is some(spot) {
  @tool.move_at(spot, @held)
} else {
  @hovered_die.map(index => Move.toggle(index))
}

live objection: Text? = if @considered is some(move) { objection_to(move) } else { @complaint }

pub live is_refused = @objection is not none

pub live hint: Text = @objection
  else if @held is not none {
    "Now press the rope to twist it with."
  } else if @tool == :split and play.shown.splits == 0 {
    "Press a die to put it in the thread, or take it out. You can still twist or trim."
  } else {
    @tool.hint
  }

// The thread as the move under the pointer would leave it.
pub live preview = if @considered is some(move) {
  play.day.after(move).thread() catch _ { play.day.thread() }
} else {
  play.shown.thread()
}

fn objection_to(move: Move) -> Text? {
  _ = play.day.after(move) catch refusal { return wording.explain(refusal, move) }
  none
}

// Drops whatever is half done. Strands are known by their positions, so this has to be called
// whenever they may have moved.
pub fn call_off_move() {
  presses.call_off_press()
  clear_preview()
  @held = none
  @complaint = none
}

// This also clears the cut mark, but keeps half a twist.
pub fn clear_preview() {
  @aim = none
  @hovered_die = none
}

pub fn choose(chosen: Tool) {
  call_off_move()
  @tool = chosen
}

pub fn hover_die(index: Int?) { @hovered_die = index }

pub fn aim_at(index: Int, cut: Int) {
  if not play.is_at_bench { return }
  strand = play.day.strands.get(index) else return
  @aim = Spot { index, cut: @tool.nearest_cut(strand.sides, cut) }
}

pub fn stop_aiming(index: Int) {
  if @aim?.index == index { @aim = none }
}

// Returns false if that made no move, as half a twist doesn't.
pub fn use_tool(spot: Spot) -> ignorable Bool {
  if @tool.move_at(spot, @held) is some(move) { return attempt(move) }
  @held = if @held is none { spot.index } else { none }
  @complaint = none
  false
}

// Returns false if the move was refused.
pub fn attempt(move: Move) -> ignorable Bool {
  play.make(move) catch refusal {
    @complaint = wording.explain(refusal, move)
    return false
  }

  true
}
