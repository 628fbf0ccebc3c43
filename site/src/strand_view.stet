// One strand on the bench: a die, which picks it, and a length of rope with a twist for each side.
import ./die_shape { DieShape }
import ./hands
import ./presses
import ./rope { Strand }
import ./tools { Spot }

pub view StrandView(index: Int, strand: Strand) {
  <li class="strand" class.picked={strand.is_picked} class.held={hands.held == index}>
    <button
      class="plain die"
      aria-label="Strand {index + 1}, d{strand.sides}"
      aria-pressed={strand.is_picked}
      on.click={hands.attempt(:toggle(index))}
      on.pointerenter={if not event.touch { hands.hover_die(index) }}
      on.pointerleave={hands.hover_die(none)}
    >
      <DieShape sides={strand.sides} label="d{strand.sides}"/>
    </button>
    <Rope index={index} sides={strand.sides}/>
  </li>
}

// The tool acts when a press ends, so a finger can slide along the rope and watch the chart first.
// presses.stet says whether a press counts, and hands.stet what it then does.
view Rope(index: Int, sides: Int) {
  live aimed_cut: Int? = if hands.aim is some(spot) and spot.index == index {
    spot.cut
  } else {
    none
  }

  live cut = @aimed_cut else hands.tool.nearest_cut(sides, sides / 2)

  // A tool works only where it's aimed, so this is all that has to wait for a pinch to end.
  fn aim_at(cut: Int) {
    if not presses.is_pinching { hands.aim_at(index, cut) }
  }

  fn follow(pointer: PointerEvent) {
    if presses.is_on_rope(pointer) {
      aim_at((pointer.x / pointer.width * F64(sides)).round().to_int_clamped(0, sides))
    } else {
      hands.stop_aiming(index)
    }
  }

  fn use_tool_by_pointer(spot: Spot, press: PointerEvent) {
    if hands.use_tool(spot) { presses.forbid_repeat(press) }
  }

  fn use_tool_by_key() {
    aim_at(@cut)
    if hands.aim is some(spot) { hands.use_tool(spot) }
  }

  fn abandon() {
    presses.abandon_rope(index)
    hands.stop_aiming(index)
  }

  <button
    class="plain rope"
    aria-label={match hands.tool {
      :split if sides < 2 * rope.fewest_sides => "Strand {index + 1} is too fine to split"
      :trim if sides == rope.fewest_sides => "Strand {index + 1} is too fine to trim"
      :split => "Split strand {index + 1} after {@cut} of its {sides} sides"
      :trim => "Trim strand {index + 1} to {@cut} of its {sides} sides"
      :twist => "Twist strand {index + 1}"
    }}
    on.pointerdown={
      presses.land_on_rope(index, event)
      follow(event)
    }
    on.pointermove={
      presses.notice_slide(event)
      follow(event)
    }
    on.pointerup={
      if presses.lift_from_rope(index, event, hands.aim) is some(spot) {
        use_tool_by_pointer(spot, event)
      }

      hands.stop_aiming(index)
    }
    on.click={
      if presses.is_by_key(event) {
        use_tool_by_key()
      } else if presses.take_clicked_spot(index) is some(spot) {
        use_tool_by_pointer(spot, event)
      }
    }
    on.pointerleave={abandon()}
    on.pointercancel={abandon()}
    on.blur={hands.stop_aiming(index)}
    on.keydown.left.prevent={aim_at(@cut - 1)}
    on.keydown.right.prevent={aim_at(@cut + 1)}
  >
    <Lays sides={sides} key={sides}/>
    if @aimed_cut is not none and hands.tool != :twist and not hands.is_refused {
      <CutMark sides={sides} cut={@cut}/>
    }
  </button>
}

view CutMark(sides: Int, cut: Int) {
  live is_trim = hands.tool == :trim

  <span class="cut" class.offcut={@is_trim} style.left="{cut}em">
    <span>
      if @is_trim { "d{cut}, lose {sides - cut}" } else { "d{cut} + d{sides - cut}" }
    </span>
  </span>
}

view Lays(sides: Int) {
  <svg class="lays" viewBox="0 0 {sides * 10} 16" style.width="{sides}em" aria-hidden="true">
    for at in 0..sides {
      <path
        class="lay"
        d="M {at * 10 - 3} 15 c 2 -3 1 -11 6 -14 q 5 -2 10 0 c -2 3 -1 11 -6 14 q -5 2 -10 0"
      />
    }
  </svg>
}
