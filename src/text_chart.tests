const unit_scale = Span { low: 0.0, high: 1.0 }

fn flat_trace() -> List<Span> {
  List.filled(trial.trace_columns, Span { low: 0.0, high: 0.0 })
}

expect plot(flat_trace(), unit_scale) == ["", "", "", "⣀".repeat(60)]

test "a spike in one column is drawn at its full height" {
  var trace = flat_trace()
  trace[14].high = 1.0
  expect plot(trace, unit_scale) == [" ⡇", " ⡇", " ⡇", "⣀⣇{"⣀".repeat(58)}"]
}

test "the axis is marked in degrees for one turn, and in turns for more" {
  expect axis(Turns { first: 2, last: 2 }).lines()[1].trim()
    == "0°             90°            180°           270°"
  expect axis(Turns { first: 4, last: 6 }).lines()[1].trim()
    == "turn 4              turn 5              turn 6"
}

test "any range of turns has an axis" (shown: Turns) {
  expect axis(shown).contains(if shown.count() == 1 { "0°" } else { "turn {shown.first}" })
}
