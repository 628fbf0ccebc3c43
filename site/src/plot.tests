import ./needles { Needle }
import ./rope { Sides }

type Thread = List<Sides> where 1 <= it.size <= 5

test "the chart has room for every bar, and the bars add up to 100%" (
  thread: Thread,
  next: Thread,
) {
  odds = Odds(thread, 7, 14)
  preview = Odds(next, 7, 14)
  plot = Plot(odds, preview)
  var percent = 0.0
  for total in 1..=plot.last_total {
    expect 0.0 <= plot.height(odds, total) <= 100.0 and 0.0 <= plot.height(preview, total) <= 100.0
    percent += plot.height(odds, total) * F64(plot.top_percent) / 100.0
  }

  expect percent.to_fixed(9) == "100.000000000"
}

// The area that a browser fills for a path of V and H steps from the bottom left corner. It closes
// the path with a straight line back to that corner.
fn filled_area(path: Str) -> F64? {
  var area = 0.0, x = 0.0, height = 0.0
  for step in (try path.strip_prefix("M 0 100 ")).words().list().chunks(2) {
    to = try step[1].to_float()
    if step[0] == "V" {
      height = 100.0 - to
    } else {
      area += (to - x) * height
      x = to
    }
  }

  area - x * height / 2.0
}

test "a preview shades as much of the chart as its bars would" (thread: Thread, next: Thread) {
  preview = Odds(next, 7, 14)
  plot = Plot(Odds(thread, 7, 14), preview)
  var bars = 0.0
  for total in 1..=plot.last_total { bars += plot.width(1) * plot.height(preview, total) }

  // The path is rounded to hundredths, in a chart whose area is 10,000.
  expect (try filled_area(plot.outline(preview)) - bars).abs() < 2.0
}

test "a first total with nothing picked has no bar, and doesn't stretch the scale" {
  odds = Needle { kind: :sail, low: 7 }.odds([], start: 4)
  plot = Plot(odds, odds)
  expect plot.top_percent == 20 and plot.height(odds, 4) == 0.0
}
