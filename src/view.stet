// The two axes of a chart: the turns that it shows, and the range of a value in each column.

// The crank turns that charts show, counted from 1.
pub data Turns { first: Int, last: Int } where 1 <= first <= last

// For a run that's never charted, where any turn will do.
pub const first_turn = Turns { first: 1, last: 1 }

pub Turns is Shown {
  fn text(self) -> Text { "{@first}-{@last}" }
}

pub Turns is FromText {
  misfit = "must be a turn or a range of turns, such as 3 or 5-8"

  fn read(text: Str) -> Turns? {
    (from, to) = text.cut('-')
    (first, last) = (try from.to_int(), try (to else from).to_int())
    if 1 <= first <= last { Turns { first, last } } else { none }
  }
}

pub fn Turns.count(self) -> Int { @last - @first + 1 }

// The least and the most of something, in one column of a chart.
pub data Span { low: F64, high: F64 }

pub fn Span.joined(self, other: Span) -> Span {
  Span { low: min(@low, other.low), high: max(@high, other.high) }
}
