// What the player's hands are doing: the tool that they hold, and where they're pointing it.
import ./fingers
import ./play
import ./presses
import ./rope { Move }
import ./tools { Spot, Tool }
import ./wording

// A press that moves this many pixels, or lasts this many milliseconds, may get no click.
const slide_distance = 8.0
const rest_time = 300.0

pub var tool = Tool.split
pub var aim: Spot? = none

// The first strand of a twist, while the second is being chosen.
pub var held: Int? = none

// A press on a rope, until its pointer comes up or something interrupts it.
data Press {
  index: Int,
  down: PointerEvent,
  follows_pinch: Bool,
  has_slid: Bool = false,
  has_scrolled: Bool = false,
}

var pressed: Press? = none
pub live is_touching_rope = @pressed is some(press) and press.down.touch

// Where a press was lifted, until the browser says that it was a click.
var lifted: Spot? = none
var hovered_die: Int? = none

// Why the last move was refused. A finger can't hover, so this stays after it lifts.
var complaint: Text? = none

live considered: Move? = if @aim is some(spot) {
  @tool.move_at(spot, @held)
} else {
  @hovered_die.map(index => Move.toggle(index))
}

live objection: Text? = if @considered is some(move) { objection_to(move) } else { @complaint }

pub live is_refused = @objection is not none

pub live hint: Text = @objection
  else if @held is not none {
    "Now press the rope to twist it with."
  } else if @tool == :split and play.shown.splits == 0 {
    "Press a die to put it in the thread, or take it out. You can still twist or trim."
  } else {
    @tool.hint
  }

// The thread as the move under the pointer would leave it.
pub live preview = if @considered is some(move) {
  play.day.after(move).thread() catch _ { play.day.thread() }
} else {
  play.shown.thread()
}

fn objection_to(move: Move) -> Text? {
  _ = play.day.after(move) catch refusal { return wording.explain(refusal, move) }
  none
}

// Strands are known by their positions, so this has to be called whenever they may have moved.
pub fn let_go() {
  call_off_press()
  @held = none
  @complaint = none
}

// This leaves no cut mark or preview, but keeps half a twist.
pub fn call_off_press() {
  @aim = none
  @pressed = none
  @lifted = none
  @hovered_die = none
}

pub fn choose(chosen: Tool) {
  let_go()
  @tool = chosen
}

pub fn hover_die(index: Int?) { @hovered_die = index }

// A tool works only where it's aimed, so this is all that has to wait for a pinch to end.
pub fn aim_at(index: Int, cut: Int) {
  if not play.is_at_bench or fingers.is_pinching { return }
  strand = play.day.strands.get(index) else return
  @aim = Spot { index, cut: @tool.nearest_cut(strand.sides, cut) }
}

pub fn stop_aiming(index: Int) {
  if @aim?.index == index { @aim = none }
}

pub fn press(index: Int, down: PointerEvent) {
  @pressed = Press { index, down, follows_pinch: down.touch and fingers.has_pinched_rope }
  @lifted = none
}

pub fn slide(to: PointerEvent) {
  if edit @pressed is some(press) {
    if presses.distance(press.down, to) >= slide_distance { press.has_slid = true }
  }
}

// A finger that comes down on a moving page is followed by the end of that scroll.
task notice_scrolling {
  run while @pressed?.has_scrolled == false

  await Window.wait_for(["scroll", "scrollend"])
  if edit @pressed is some(press) { press.has_scrolled = true }
}

// A tap waits for its click, which a browser holds back if the tap only stopped a scroll. A finger
// that slides or rests can't count on one, so it acts now, unless it came down on a moving page.
// Nor can the tap after a pinch on a rope, if that began as a slide and ended as a flick.
pub fn release(index: Int, up: PointerEvent) {
  if @pressed is some(press) and press.index == index and @aim?.index == index {
    has_rested = up.time_stamp - press.down.time_stamp >= rest_time
    may_get_no_click = press.has_slid or has_rested or press.follows_pinch
    @lifted = @aim
    if may_get_no_click and not press.has_scrolled and not presses.is_repeat(up) {
      click(index, up)
      presses.spend()
    }
  }

  leave(index)
}

pub fn click(index: Int, event: PointerEvent) {
  spot = @lifted.take() else return
  if spot.index == index and use_tool(spot) { presses.forbid_repeat(event) }
}

pub fn leave(index: Int) {
  if @pressed?.index == index { @pressed = none }
  stop_aiming(index)
}

// Returns false if that made no move, as half a twist doesn't.
pub fn use_tool(spot: Spot) -> ignorable Bool {
  if @tool.move_at(spot, @held) is some(move) { return attempt(move) }
  @held = if @held is none { spot.index } else { none }
  @complaint = none
  false
}

// Returns false if the move was refused.
pub fn attempt(move: Move) -> ignorable Bool {
  play.make(move) catch refusal {
    @complaint = wording.explain(refusal, move)
    return false
  }

  true
}
