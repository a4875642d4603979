// What the charts show, whether they're drawn in the terminal or in a picture.
import ./design { Design }
import ./rig { Rig }
import ./rounding
import ./trial { Run }
import ./view { Span, Turns }

// More turns than this run together into a smear, so they have to be asked for.
const usual_turns = 12

pub fn usual_view(design: Design) -> Turns {
  Turns { first: 1, last: min(design.cycle, usual_turns) }
}

pub fn describe_view(shown: Turns, design: Design) -> Text {
  if shown.count() == design.cycle { return "the whole cycle" }
  if shown.count() == 1 { return "turn {shown.first} of {design.cycle}" }
  "turns {shown.first} to {shown.last} of {design.cycle}"
}

// One chart. `scale` is the range of its upright axis. Only the effort has a limit.
pub data Lane { title: Text, unit: Text, scale: Span, trace: List<Span>, limit: F64? = none }

// Labels the top of a chart. That's the highest value on it, so it mustn't hide one over the limit.
pub fn Lane.top_label(self, top: F64) -> Text {
  "{rounding.to_fixed(top, 1, @limit else F64.infinity())} {@unit}"
}

// A chart for each rod that doesn't jam, with heights above its lowest rest, and then the effort.
pub fn lanes(rig: Rig, run: Run) -> List<Lane> {
  var all = run.rods.map(rod => {
    floor = rig.surveys[rod.cam].route.lowest()
    trace = rod.heights.map(span => Span { low: span.low - floor, high: span.high - floor })
    Lane { title: rig.design.cams[rod.cam].name, unit: "mm", scale: scale_for(trace, 1.0), trace }
  })

  if not all.is_empty() {
    scale = scale_for(run.efforts, 0.1)
    limit = rig.design.max_effort
    all.push(Lane { title: "Effort at the handle", unit: "N", scale, trace: run.efforts, limit })
  }

  all
}

// A range that has 0 and the whole trace in it, and is at least `least` tall.
fn scale_for(trace: [Span], least: F64) -> Span {
  var scale = Span { low: 0.0, high: least }
  for span in trace { scale = scale.joined(span) }
  scale
}

// How far up a scale a value is, from 0 to 1.
pub fn share_of(scale: Span, value: F64) -> F64 { (value - scale.low) / (scale.high - scale.low) }

// A label on the crank's axis, and how far along it is, from 0 to 1.
pub data Mark { share: F64, label: Text }

pub fn marks(shown: Turns) -> List<Mark> {
  count = shown.count()
  if count == 1 {
    return List.filled_by(4, i => Mark { share: F64(i) / 4.0, label: "{i * 90}°" })
  }

  spacing = count.ceil_div(if shown.last < 100 { 6 } else { 3 })
  List.filled_by(count / spacing, i => Mark {
    share: F64(i * spacing) / F64(count),
    label: "turn {shown.first + i * spacing}",
  })
}
