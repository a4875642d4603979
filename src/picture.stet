// Draws the cams and the charts as an SVG picture, with every speed on each chart.
import markup
import unicode/wrapping
import ./chart { Lane }
import ./design { Cam, Design }
import ./foot { Foot }
import ./outline { Stretch }
import ./report
import ./rig { Rig, Survey }
import ./track { Track }
import ./verdict { Verdict }
import ./view { Span, Turns }

// Each row has a drawing of a cam on the left, and its chart on the right.
const page_width = 980
const top_margin = 100
const row_height = 170
const plot_left = 230.0
const plot_width = 720.0
const plot_top = 28.0
const plot_height = 115.0
const cam_center = 95.0
const cam_size = 58.0

// The lines under the heading push down all that follows. This many digits fit across the page even
// in a wide font, which gives each 7.7 units.
const line_length = 118.0
const line_height = 16

const alarm = "#c1121f"
const foot_ink = "#4a6274"

pub fn draw(rig: Rig, outcome: Verdict, shown: Turns) -> Text {
  proved require outcome.is_true_to(rig.design)

  design = rig.design

  // For each run, this has a lane for each rod that doesn't jam, and then one for the effort.
  lanes = outcome.runs.map(run => chart.lanes(rig, run))
  notes = report.what_was_tested(design, outcome).map(text => wrapped(text)) else []
  lowered = notes.size * line_height
  var rows = List<Html>()
  for index, cam in design.cams {
    body: Html = if outcome.runs[0].rods.find_where(rod => rod.cam == index) is some(at) {
      plot(lanes.map(of_run => of_run[at]), shown)
    } else {
      "<text x='{number(plot_left)}' y='90' fill='{alarm}'>This rod jams where the outline is red.</text>"
    }

    rows.push(row(rows.size, lowered, cam.name, drawing(cam, rig.surveys[index]), body))
  }

  efforts = lanes.filter_map(of_run => try of_run.last())
  if efforts.first() is some(lane) {
    rows.push(row(rows.size, lowered, lane.title, "", plot(efforts, shown)))
  }

  height = top_margin + lowered + rows.size * row_height + 10
  page: Html = """
    <svg xmlns="http://www.w3.org/2000/svg" viewBox="0 0 {page_width} {height}" font-family="sans-serif" font-size="12">
    <rect width="{page_width}" height="{height}" fill="white"/>
    <text x="30" y="36" font-size="20">{report.recommendation(outcome)}</text>
    {under_heading(notes)}<text x="30" y="{58 + lowered}">The charts show {chart.describe_view(shown, design)}. Each color is a speed, in turns a minute.</text>
    {legend(design, lowered)}
    {rows}</svg>
    """
  page.xml()
}

fn number(value: F64) -> Text { value.to_fixed(1) }

// Runs from blue for the slowest speed, through green, to orange for the fastest.
fn color(index: Int, count: Int) -> Text {
  "hsl({220 - 195 * index / max(count - 1, 1)}, 80%, 42%)"
}

fn wrapped(text: Str) -> List<Text> {
  wrapping.at_spaces(text, line_length, word => F64(word.char_count()))
}

fn under_heading(lines: [Text]) -> List<Html> {
  List.filled_by(lines.size, index => {
    """
      <text x="30" y="{58 + index * line_height}">{lines[index]}</text>

      """
  })
}

fn legend(design: Design, lowered: Int) -> List<Html> {
  count = design.speeds.size
  spacing = min(60.0, F64(page_width - 60) / F64(count))
  List.filled_by(count, index => {
    x = 30.0 + F64(index) * spacing
    """
      <rect x="{number(x)}" y="{72 + lowered}" width="16" height="8" fill="{color(index, count)}"/>
      <text x="{number(x + 20.0)}" y="{80 + lowered}">{design.speeds[index]}</text>
      """
  })
}

fn row(index: Int, lowered: Int, title: Str, left: Html, right: Html) -> Html {
  """
    <g transform="translate(0 {top_margin + lowered + index * row_height})">
    <text x="{number(plot_left)}" y="18" font-size="14" font-weight="bold">{title}</text>
    {left}{right}</g>

    """
}

// The cam as its maker drew it, with 0 degrees at the top, and any foot resting on it.
fn drawing(cam: Cam, survey: Survey) -> Html {
  var scale = cam_size / cam.outline.highest(), shod: Html = ""
  if survey.route is :footed(foot, track) {
    // A reversed cam's track is the mirror image of what's drawn, and can round the other way.
    rest = if cam.is_reversed() {
      Track(cam.outline, foot).height_at(0.0)
    } else {
      track.height_at(0.0)
    }

    scale = min(scale, cam_size / max(foot.half_width(), rest + foot.height()))
    shod = foot_drawing(foot, rest, scale)
  }

  edge = cam.outline.stretches.map(stretch => along(stretch, scale)).join(" ")
  var jams = List<Html>()
  for stretch in survey.jamming.stretches {
    drawn = if cam.is_reversed() { stretch.mirrored() } else { stretch }
    jams.push(
      "<polyline points='{along(drawn, scale)}' fill='none' stroke='{alarm}' stroke-width='5' stroke-linecap='round'/>"
    )
  }

  """
    <g transform="translate({number(cam_center)} {number(plot_top + plot_height / 2.0)})">
    <polygon points="{edge}" fill="#ecd3a8" stroke="#8a5a2b"/>{shod}{jams}
    <circle r="3" fill="white" stroke="#8a5a2b"/>
    <text y="{number(-cam_size - 6.0)}" text-anchor="middle" fill="#666666">0°</text>
    <text x="{number(-cam_size - 6.0)}" y="4" text-anchor="end" fill="#666666">90°</text></g>
    """
}

// `rest` is the height of its lowest part. A design doesn't say how thick a plate is.
fn foot_drawing(foot: Foot, rest: F64, scale: F64) -> Html {
  (half, bottom) = (foot.half_width() * scale, -rest * scale)
  (left, radius, width, center) =
    (number(-half), number(half), number(2.0 * half), number(bottom - half))
  match foot.kind {
    :flat =>
      "<rect x='{left}' y='{number(bottom - 3.0)}' width='{width}' height='3' fill='{foot_ink}'/>"
    :round => "<path d='M {left} {center} A {radius} {radius} 0 0 0 {radius} {center} Z' fill='{foot_ink}'/>"
    :roller => "<circle cy='{center}' r='{radius}' fill='{foot_ink}'/>"
  }
}

// The points of a stretch, about 3 degrees apart.
fn along(stretch: Stretch, scale: F64) -> Text {
  degrees = stretch.end.angle - stretch.start.angle
  pieces = (degrees / 3.0).ceil().to_int_clamped(1, 120)
  points = List.filled_by(pieces + 1, piece => {
    share = F64(piece) / F64(pieces)
    angle = (stretch.start.angle + degrees * share).to_radians()
    radius = (stretch.start.radius + stretch.rise() * share) * scale
    "{number(-radius * angle.sin())},{number(-radius * angle.cos())}"
  })

  points.join(" ")
}

// Draws a lane for each speed on one pair of axes, with a line at their limit if they come near it.
fn plot(lanes: [Lane], shown: Turns) -> Html {
  var scale = lanes[0].scale
  for lane in lanes { scale = scale.joined(lane.scale) }
  var parts = List<Html>()
  if lanes[0].limit is some(most) and most < 2.0 * scale.high {
    scale.high = max(scale.high, most)
    parts.push(level(scale, most, "limit", alarm))
  }

  parts.push(level(scale, 0.0, "0", "#999999"))
  parts.push(
    "<text x='{number(plot_left + plot_width)}' y='18' text-anchor='end' fill='#666666'>top of chart: {lanes[0].top_label(scale.high)}</text>"
  )
  for mark in chart.marks(shown) {
    x = number(plot_left + mark.share * plot_width)
    parts.push("""
      <line x1="{x}" x2="{x}" y1="{number(plot_top)}" y2="{number(plot_top + plot_height)}" stroke="#dddddd"/>
      <text x="{x}" y="{number(plot_top + plot_height + 15.0)}" fill="#666666">{mark.label}</text>
      """)
  }

  // The slowest goes on top, so that faster ones show just where they differ from it.
  for index, lane in reverse lanes {
    ink = color(index, lanes.size)
    parts.push(
      "<polygon points='{band(lane.trace, scale)}' fill='{ink}' stroke='{ink}' stroke-linejoin='round'/>"
    )
  }

  Html.join(parts)
}

fn y_of(scale: Span, value: F64) -> F64 {
  plot_top + (1.0 - chart.share_of(scale, value)) * plot_height
}

fn level(scale: Span, value: F64, label: Str, ink: Str) -> Html {
  y = y_of(scale, value)
  """
    <line x1="{number(plot_left)}" x2="{number(plot_left + plot_width)}" y1="{number(y)}" y2="{number(y)}" stroke="{ink}"/>
    <text x="{number(plot_left - 6.0)}" y="{number(y + 4.0)}" text-anchor="end" fill="{ink}">{label}</text>
    """
}

// Goes out along the trace's highs and back along its lows.
fn band(trace: [Span], scale: Span) -> Text {
  var highs = List<Text>(), lows = List<Text>()
  for column, span in trace {
    x = number(plot_left + (F64(column) + 0.5) / F64(trace.size) * plot_width)
    highs.push("{x},{number(y_of(scale, span.high))}")
    lows.push("{x},{number(y_of(scale, span.low))}")
  }

  (highs + lows.reversed()).join(" ")
}
