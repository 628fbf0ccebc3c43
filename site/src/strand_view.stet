// One strand on the bench: a die, which picks it, and a length of rope with a twist for each side.
import ./die_shape { DieShape }
import ./hands
import ./rope { Strand }

// How many pixels a press may stray from its rope before it's called off.
const slack = 30.0

pub view StrandView(index: Int, strand: Strand) {
  <li class="strand" class.picked={strand.is_picked} class.held={hands.held == index}>
    <button
      class="plain die"
      aria-label="Strand {index + 1}, d{strand.sides}"
      aria-pressed={strand.is_picked}
      on.click={hands.attempt(:toggle(index))}
      on.pointerenter={if not event.touch { hands.hover_die(index) }}
      on.pointerleave={hands.hover_die(none)}
    >
      <DieShape sides={strand.sides} label="d{strand.sides}"/>
    </button>
    <Rope index={index} sides={strand.sides}/>
  </li>
}

// The tool acts when a press ends, so a finger can slide along the rope and watch the chart first.
view Rope(index: Int, sides: Int) {
  live aimed_cut: Int? = if hands.aim is some(spot) and spot.index == index {
    spot.cut
  } else {
    none
  }

  live cut = @aimed_cut else hands.tool.nearest_cut(sides, sides / 2)

  fn follow(event: PointerEvent) {
    if -slack <= event.x <= event.width + slack and -slack <= event.y <= event.height + slack {
      hands.aim_at(index, (event.x / event.width * F64(sides)).round().to_int_clamped(0, sides))
    } else {
      hands.stop_aiming(index)
    }
  }

  fn press_by_key() {
    hands.aim_at(index, @cut)
    if hands.aim is some(spot) { hands.use_tool(spot) }
  }

  <button
    class="plain rope"
    aria-label={match hands.tool {
      :split if sides < 2 * rope.fewest_sides => "Strand {index + 1} is too fine to split"
      :trim if sides == rope.fewest_sides => "Strand {index + 1} is too fine to trim"
      :split => "Split strand {index + 1} after {@cut} of its {sides} sides"
      :trim => "Trim strand {index + 1} to {@cut} of its {sides} sides"
      :twist => "Twist strand {index + 1}"
    }}
    on.pointerdown={
      if event.button == 0 { hands.press(index, event) }
      follow(event)
    }
    on.pointermove={
      hands.slide(event)
      follow(event)
    }
    on.pointerup={hands.release(index, event)}
    on.pointerleave={hands.leave(index)}
    on.pointercancel={hands.leave(index)}
    on.blur={hands.stop_aiming(index)}
    on.keydown.left.prevent={hands.aim_at(index, @cut - 1)}
    on.keydown.right.prevent={hands.aim_at(index, @cut + 1)}
    on.click={if event.click_count == 0 { press_by_key() } else { hands.click(index, event) }}
  >
    <Lays sides={sides} key={sides}/>
    if @aimed_cut is not none and hands.tool != :twist and not hands.is_refused {
      <CutMark sides={sides} cut={@cut}/>
    }
  </button>
}

view CutMark(sides: Int, cut: Int) {
  live is_trim = hands.tool == :trim

  <span class="cut" class.offcut={@is_trim} style.left="{cut}em">
    <span>
      if @is_trim { "d{cut}, lose {sides - cut}" } else { "d{cut} + d{sides - cut}" }
    </span>
  </span>
}

view Lays(sides: Int) {
  <svg class="lays" viewBox="0 0 {sides * 10} 16" style.width="{sides}em" aria-hidden="true">
    for at in 0..sides {
      <path
        class="lay"
        d="M {at * 10 - 3} 15 c 2 -3 1 -11 6 -14 q 5 -2 10 0 c -2 3 -1 11 -6 14 q -5 2 -10 0"
      />
    }
  </svg>
}
