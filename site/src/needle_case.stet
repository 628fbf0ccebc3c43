// All of the day's needles, so that the player can plan how to spend the rope.
import ./game { Game }
import ./ledger { Standing }
import ./needles { Needle }
import ./wording

pub view NeedleCase(day: Game) {
  <ol aria-label="The day's needles">
    for at, needle in day.needles key at {
      <Slot needle={needle} standing={ledger.standing(day, at)}/>
    }
  </ol>
}

table look(standing: Standing) -> Literal {
  :offered     => "offered"
  :open(_)     => "offered open"
  :waiting     => "waiting"
  :at_risk     => "at-risk"
  :threaded(_) => "threaded"
  :spliced(_)  => "threaded spliced"
  else         => "lost"
}

view Slot(needle: Needle, standing: Standing) {
  live eye_length = needle.kind.width * 3
  live coins = if standing is :open(_) | :spliced(_) {
    needle.kind.splice_coins()
  } else {
    needle.kind.coins
  }

  <li class="slot {look(standing)}">
    <svg viewBox="0 0 20 56" aria-hidden="true">
      <path class="point" d="M 7.5 {@eye_length + 3} h 5 L 10 56 Z"/>
      <rect class="loop" x="7" y="2" width="6" height={@eye_length + 1} rx="3"/>
      if standing is :threaded(_) | :spliced(_) {
        <path class="yarn" d="M 2 40 C -3 20 3 6 10 6 S 22 22 17 30 s 0 12 1 16"/>
      }
      if standing is :open(_) { <path class="yarn" d="M 2 44 Q -1 32 1 22"/> }
      if standing is :spliced(_) { <circle class="knot" cx="0.5" cy="25" r="3.5"/> }
    </svg>
    <span class="name">{needle.kind.title}</span>
    <b class="range">{needle.eye()}</b>
    <span class="coin">"{@coins}" <span class="sr-only">" coins"</span></span>
    <small>{wording.describe(standing)}</small>
  </li>
}
