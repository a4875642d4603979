// Draws charts in the terminal. Each character is a Braille cell, which is 2 dots wide and 4 tall.
import ./chart { Lane }
import ./rig { Rig }
import ./trial { Run }
import ./view { Span, Turns }

const width = 60
const rows = 4
const label_width = 9

// The bit for each dot of a cell, by its column and then its row.
const dot_bits = [[0x01, 0x02, 0x04, 0x40], [0x08, 0x10, 0x20, 0x80]]

pub fn draw(rig: Rig, run: Run, shown: Turns) -> Text {
  lanes = chart.lanes(rig, run)
  if lanes.is_empty() { return "" }
  heading = "Charts at {run.speed} turns a minute, for {chart.describe_view(shown, rig.design)}"
  "{heading}\n{lanes.map(lane => draw_lane(lane)).join("")}{axis(shown)}"
}

fn draw_lane(lane: Lane) -> Text {
  var text = "  {lane.title}\n"
  for row, cells in plot(lane.trace, lane.scale) {
    label = if row == 0 {
      lane.top_label(lane.scale.high)
    } else if row == rows - 1 {
      "{lane.scale.low.round_to(1) + 0.0}"
    } else {
      ""
    }

    text.add("  {label.pad_start(label_width)} │{cells}\n")
  }

  text
}

// Each column of dots covers all that the trace did in it, so a brief spike is never lost.
fn plot(trace: [Span], scale: Span) -> List<Text> {
  var cells = List.filled(rows, [0; width])
  per_dot = trace.size / (2 * width)
  for x in 0..2 * width {
    // Starting from the column before joins the line up.
    var span = trace[max(x * per_dot - 1, 0)]
    for part in trace[x * per_dot..(x + 1) * per_dot] { span = span.joined(part) }
    for y in dot_row(scale, span.high)..=dot_row(scale, span.low) {
      cells[y / 4][x / 2] |= dot_bits[x % 2][y % 4]
    }
  }

  cells.map(row => row.map(bits => cell(bits)).join("").trim_end())
}

fn dot_row(scale: Span, value: F64) -> Int {
  last = 4 * rows - 1
  ((1.0 - chart.share_of(scale, value)) * F64(last)).round().to_int(0, last)
    else panic("a scale covers its trace")
}

fn cell(bits: Int) -> Text {
  if bits == 0 {
    " "
  } else {
    "{Char.of(u32(0x2800 + bits)) else panic("this is a Braille cell")}"
  }
}

fn axis(shown: Turns) -> Text {
  var line = List.filled(width, "─"), labels = ""
  for mark in chart.marks(shown) {
    column =
      (mark.share * F64(width)).round().to_int(0, width - 1) else panic("a mark is on the axis")
    line[column] = "┬"
    labels = "{labels.pad_end(column)}{mark.label} "
  }

  margin = " ".repeat(label_width + 3)
  "{margin}└{line.join("")}\n{margin} {labels.trim_end()}\n"
}
