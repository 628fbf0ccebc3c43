// The chart's geometry. Positions are percentages of its width, and heights of its height.
import ./odds { Odds }

// The chart runs from a total of 1 up to `last_total`, and from 0% up to `top_percent`.
pub data Plot { last_total: Int, top_percent: Int }

// Both scales move in large steps, so that a small change reshapes the bars and not the axes. A
// preview may run off the right edge, for the same reason.
pub fn Plot.new(odds: Odds, preview: Odds) -> Plot {
  tallest = max(tallest_percent(odds), tallest_percent(preview))
  Plot {
    last_total: max(30, (odds.counts.size - 1).ceil_div(10) * 10),
    top_percent: if tallest <= 20.0 { 20 } else if tallest <= 30.0 { 30 } else { 50 },
  }
}

// A thread with no strands has only the total that it starts from, which gets no bar.
fn tallest_percent(odds: Odds) -> F64 {
  if not odds.has_dice() { return 0.0 }
  F64(odds.counts.max() else 0) * 100.0 / F64(odds.rolls())
}

pub fn Plot.width(self, totals: Int) -> F64 { F64(totals) * 100.0 / F64(@last_total) }

pub fn Plot.left(self, total: Int) -> F64 { @width(total - 1) }

pub fn Plot.middle(self, total: Int) -> F64 { @left(total) + @width(1) / 2.0 }

pub fn Plot.height(self, odds: Odds, total: Int) -> F64 {
  if not odds.has_dice() { return 0.0 }
  F64(odds.counts.get(total) else 0) * 10_000.0 / F64(odds.rolls()) / F64(@top_percent)
}

// An SVG path along the tops of the bars. It starts and ends on the axis, so that it can be filled.
pub fn Plot.outline(self, odds: Odds) -> Text {
  var path = "M 0 100"
  for total in 1..=@last_total {
    top = 100.0 - @height(odds, total)
    path.add(" V {top.to_fixed(2)} H {@width(total).to_fixed(2)}")
  }

  path + " V 100"
}

pub fn Plot.ticks(self) -> List<Int> {
  step = if @last_total <= 50 { 5 } else { 10 }
  [1] + List.filled_by(@last_total / step, at => (at + 1) * step)
}
