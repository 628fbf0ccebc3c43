// The giant's hands, with the thread in one and the needle in the other. They're drawn to one
// scale, so the thread's tip points at its average total, and frays as widely as its totals spread.
import ./giant { Hand }
import ./needles { Needle }
import ./rope { Sides }

const units_per_total = 5.0

// Any further from the eye, and the thread would leave the picture.
const furthest_miss = 45.0

// How far below the middle of the eye this total is drawn.
fn offset(needle: Needle, total: F64) -> F64 {
  middle = F64(needle.low + needle.high()) / 2.0
  ((middle - total) * units_per_total).clamp(-furthest_miss, furthest_miss)
}

fn average(thread: [Sides]) -> F64 { F64(thread.sum() + thread.size) / 2.0 }

fn standard_deviation(thread: [Sides]) -> F64 {
  (F64(thread.sum(sides => sides * sides - 1)) / 12.0).sqrt()
}

expect average([6, 6]) == 7.0 and standard_deviation([5, 5]) == 2.0

// For a splice, `start` is the first roll's total, and the thread is knotted onto that one's end.
pub view Threading(needle: Needle, start: Int, thread: List<Sides>, rolled: Int?, is_trying: Bool) {
  live is_through = rolled is some(total) and needle.fit(total) == :through
  live aim = if rolled is some(total) { F64(total) } else { F64(start) + average(thread) }
  live drop = offset(needle, @aim)
  live reach = if @is_through { 56 } else if is_trying { 42 } else { 0 }

  <g transform="translate(300 208)">
    <HeldNeedle needle={needle}/>
    <g class="reaching" transform="translate({@reach - 140} {@drop})">
      <g class.trembling={is_trying and rolled is none}>
        if not thread.is_empty() { <Thread thread={thread} is_smooth={@is_through}/> }
        if start > 0 { <path class="yarn" d="M -5 0 H 28" stroke-width="4"/> }
        if start > 0 and not thread.is_empty() { <Knot/> }
        <Hand/>
      </g>
    </g>
    if @is_through {
      // The near side of the eye is drawn again, so that the thread passes behind it.
      half = eye_length(needle) / 2.0
      <path class="steel" d="M 6 {-half + 2.0} V {half - 2.0}"/>
      <path
        class="sparkle"
        d="M 22 -24 l 12 -12 M 22 24 l 12 12 M -22 -24 l -12 -12 M -22 24 l -12 12 M 0 -34 v -14"
      />
    }
  </g>
}

fn eye_length(needle: Needle) -> F64 { F64(needle.kind.width) * units_per_total }

view HeldNeedle(needle: Needle) {
  live half = eye_length(needle) / 2.0 + 2.0

  <path class="shaft" d="M -4 {@half} h 8 L 2.5 80 L 0 102 L -2.5 80 Z"/>
  <rect class="steel" x="-6" y={-@half} width="12" height={@half * 2.0} rx="6"/>
  <g transform="translate(2 64) scale(-1 1)"><Hand/></g>
}

view Knot() {
  <g class="knot" transform="translate(28 0)">
    <path class="yarn" d="M 0 0 q -2 -10 -9 -14 M 0 0 q 2 10 9 14" stroke-width="3"/>
    <ellipse cx="-3" rx="5" ry="8" transform="rotate(20)"/>
    <ellipse cx="3" rx="5" ry="8" transform="rotate(20)"/>
  </g>
}

view Thread(thread: List<Sides>, is_smooth: Bool) {
  live fray = standard_deviation(thread) * units_per_total

  if is_smooth {
    <path class="yarn" d="M -5 0 H 102 q 22 0 30 -14 t 26 -6" stroke-width="4"/>
  } else {
    for fiber in -3..=3 {
      share = F64(fiber) / 3.0
      <path
        class="yarn"
        d="M 52 {share * @fray * 0.2} Q 80 {share * @fray * 0.2} 94 {share * @fray}"
        stroke-width="2"
      />
    }
    <path class="yarn" d="M -5 0 H 52" stroke-width={2.0 + @fray * 0.5}/>
    <path class="twists" d="M 0 0 H 56" stroke-width={2.0 + @fray * 0.5} transform="skewX(-25)"/>
  }
}
