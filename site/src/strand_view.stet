// One strand on the bench: a die, which picks it, and a length of rope with a twist for each side.
import ./die_shape { DieShape }
import ./play
import ./rope { Strand }

pub view StrandView(index: Int, strand: Strand) {
  <li class="strand" class.picked={strand.is_picked}>
    <button
      class="plain die"
      aria-label="Strand {index + 1}, d{strand.sides}"
      aria-pressed={strand.is_picked}
      on.click={play.make(:toggle(index))}
    >
      <DieShape sides={strand.sides} label="d{strand.sides}"/>
    </button>
    <div class="rope"><Lays sides={strand.sides}/></div>
  </li>
}

view Lays(sides: Int) {
  <svg class="lays" viewBox="0 0 {sides * 10} 16" style.width="{sides}em" aria-hidden="true">
    for at in 0..sides {
      <path
        class="lay"
        d="M {at * 10 - 3} 15 c 2 -3 1 -11 6 -14 q 5 -2 10 0 c -2 3 -1 11 -6 14 q -5 2 -10 0"
      />
    }
  </svg>
}
