import ./rope { Sides }

type Thread = List<Sides> where 1 <= it.size <= 5

test "the chart has room for every bar, and the bars add up to 100%" (
  thread: Thread,
  next: Thread,
) {
  odds = Odds(thread, 7, 14)
  preview = Odds(next, 7, 14)
  plot = Plot(odds, preview)
  var percent = 0.0
  for total in 1..=plot.last_total {
    expect 0.0 <= plot.height(odds, total) <= 100.0 and 0.0 <= plot.height(preview, total) <= 100.0
    percent += plot.height(odds, total) * F64(plot.top_percent) / 100.0
  }

  expect percent.to_fixed(9) == "100.000000000"
}
