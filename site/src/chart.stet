// The chart of a thread's odds. Its axis is the needle, with the eye under the totals that fit.
import widgets/list_keys
import ./needles { Needle }
import ./odds { Odds }
import ./plot { Plot }
import ./rope { Sides }
import ./wording { notation, percent }

// `preview` is the thread as it would be after the move that the player is considering. For a
// splice, both are added to `start`, the first roll's total.
pub view Chart(
  needle: Needle,
  start: Size,
  thread: List<Sides>,
  preview: List<Sides>,
  rolled: Int?,
) {
  live odds = needle.odds(thread, start: start)
  live next_odds = needle.odds(preview, start: start)
  live plot = Plot(@odds, @next_odds)
  live has_preview = @next_odds != @odds

  // Tab stops at just one bar, and the arrows go on from there.
  var visited: Int? = none
  live tab_stop = min(@visited else needle.low, @plot.last_total)

  fn step_along(event: KeyEvent) {
    move = list_keys.move_for(event.key, :row) else return
    event.prevent_default()
    at = list_keys.item_after(move, @tab_stop - 1, @plot.last_total, :stop, _ => true) else return
    Window.focus("total-{at + 1}")
  }

  <section class="chart panel" aria-label="Your odds">
    <header>
      <div>
        <h2>"{needle.kind.title} needle: roll {needle.low} to {needle.high()}"</h2>
        <p id="count">
          if thread.is_empty() and start > 0 {
            "You have {start} so far. Pick one die below."
          } else if thread.is_empty() {
            "The thread is empty. Pick a die below."
          } else {
            if start > 0 { "{start} + " }
            <b>{notation(thread)}</b>
            " fits in {@odds.fitting.with_commas()} of {@odds.rolls().with_commas()} rolls"
          }
        </p>
      </div>
      <p class="chances">
        <strong id="chance" class.hopeless={@odds.fitting == 0}>
          {percent(@odds.fitting, @odds.rolls())}
        </strong>
        if @has_preview {
          <span id="next-chance">"→ {percent(@next_odds.fitting, @next_odds.rolls())}"</span>
        } else {
          <span>"to go through"</span>
        }
      </p>
    </header>
    <div class="plot">
      <span class="gridline top">"{@plot.top_percent}%"</span>
      <span class="gridline half">"{@plot.top_percent / 2}%"</span>
      <svg
        viewBox="0 0 100 100"
        preserveAspectRatio="none"
        role="group"
        aria-label="The chance of each total"
        on.keydown={step_along(event)}
      >
        for total in 1..=@plot.last_total {
          <Bar
            plot={@plot}
            odds={@odds}
            needle={needle}
            total={total}
            tabindex={if total == @tab_stop { 0 } else { -1 }}
            on.focus={@visited = total}
          />
        }
        if @has_preview { <path class="preview" d={@plot.outline(@next_odds)}/> }
      </svg>
      if start > 0 {
        <div class="start" style.left="{@plot.middle(start)}%"><b>"{start}"</b></div>
      }
      if rolled is some(total) {
        <div class="rolled" style.left="{@plot.middle(total)}%"><b>"{total}"</b></div>
      }
    </div>
    <Axis plot={@plot} needle={needle}/>
    <Legend odds={@odds}/>
  </section>
}

view Bar(plot: Plot, odds: Odds, needle: Needle, total: Int, ...g) {
  live count = odds.counts.get(total) else 0
  live height = plot.height(odds, total)
  live label = "Total {total}: {@count.with_commas()} of {odds.rolls().with_commas()}"

  <g id="total-{total}" role="img" aria-label={@label} data-tip={@label} ...>
    <rect class="column" x={plot.left(total)} width={plot.width(1)} height="100"/>
    <rect
      class="bar {needle.fit(total).name}"
      data-total={total}
      x={plot.left(total) + plot.width(1) * 0.08}
      y={100.0 - @height}
      width={plot.width(1) * 0.84}
      height={@height}
    />
  </g>
}

view Axis(plot: Plot, needle: Needle) {
  <div class="axis" aria-hidden="true">
    <div class="shaft"></div>
    <div
      class="eye"
      style.left="{plot.left(needle.low)}%"
      style.width="{plot.width(needle.kind.width)}%"
    >
      for total in needle.low..=needle.high() { <span><b>"{total}"</b></span> }
    </div>
    for tick in plot.ticks() {
      <span class="tick" style.left="{plot.middle(tick)}%">"{tick}"</span>
    }
  </div>
}

view Legend(odds: Odds) {
  <ul class="legend" class.unused={not odds.has_dice()}>
    <li class="short">"Too short " <b>{percent(odds.short, odds.rolls())}</b></li>
    <li class="through">"Through " <b>{percent(odds.fitting, odds.rolls())}</b></li>
    <li class="long">"Too long " <b>{percent(odds.long, odds.rolls())}</b></li>
  </ul>
}
