// Puts a verdict into words.
import unicode
import ./design { Cam, Design }
import ./guides { Jam }
import ./rig { Rig }
import ./rounding
import ./suggest { Suggestion }
import ./trial { Run }
import ./verdict { Verdict }

// Wood's friction changes with damp and wear, so we warn of a rod that this much more would jam.
const friction_margin = 1.25

pub fn text(rig: Rig, outcome: Verdict, offers: [Suggestion], charts: Str) -> Text {
  proved require outcome.is_true_to(rig.design)
  proved require every offer in offers { offer.keeps_promise(rig.design, outcome) }

  design = rig.design
  sections: List<Text> = [
    cycle(design),
    charts,
    feet(rig),
    jams(rig),
    near_jams(rig),
    speeds(design, outcome),
    troubles(design, outcome),
    later_cycles(design, outcome),
    bounces(design, outcome.main_run()),
    suggestions(design, outcome, offers),
    conclusion(design, outcome),
  ]
  sections.filter(section => not section.is_empty()).join("\n")
}

// A heading and its indented lines, or nothing if there are no lines.
fn section(heading: Str, lines: [Text]) -> Text {
  if lines.is_empty() { return "" }
  "{heading}\n{lines.map(line => "  {line}\n").join("")}"
}

fn newtons(effort: F64, design: Design) -> Text {
  "{rounding.to_fixed(effort, 2, design.max_effort)} N"
}

fn jump_height(height: F64, design: Design) -> Text {
  "{rounding.to_fixed(height, 1, design.max_jump)} mm"
}

fn cycle(design: Design) -> Text {
  lines = design.cams.map(cam => {
    turns = design.turns_of(cam).with_noun("turn", "turns")
    "{cam.name} makes {turns}{if cam.shaft.turns_backward() { ", backward" } else { "" }}"
  })

  section("The full cycle is {design.cycle.with_noun("turn", "turns")} of the crank.", lines)
}

fn feet(rig: Rig) -> Text {
  var lines = List<Text>()
  for index, cam in rig.design.cams {
    :footed(foot, track) = rig.surveys[index].route else continue
    travel = (cam.outline.highest() - track.lowest()).to_fixed(1)
    drawn = (cam.outline.highest() - cam.outline.lowest()).to_fixed(1)
    lines.push(
      "{cam.name} has a {foot.kind.name} foot, {foot.width} mm across. "
        + "It travels {travel} mm, of the {drawn} mm that's drawn."
    )
    if track.scrapes() { lines.push("  Its edge scrapes a climb. Try a wider foot.") }
  }

  section("Feet", lines)
}

// Lists where some jams are, by the angles that the cam's maker wrote.
fn places(cam: Cam, found: [Jam]) -> Text {
  decimals = if cam.rod.foot is none { 3 } else { 0 }
  ranges = found.map(jam => {
    from = cam.drawn_angle(jam.from).round_to(decimals)
    to = cam.drawn_angle(jam.to).round_to(decimals)
    (min(from, to), max(from, to))
  })

  phrases = ranges.sorted_by(range => range.0).map(((from, to)) => {
    if from == to { "at {from}°" } else { "from {from}° to {to}°" }
  })

  "{phrases.join(", ")} on its outline"
}

fn is_free_when_flipped(cam: Cam, friction: F64) -> Bool {
  guides.jams_of(Cam { ..cam, is_flipped: not cam.is_flipped }, friction).is_empty()
}

fn advice(cam: Cam, jam: Jam, friction: F64) -> Text {
  match jam.remedy {
    :wider_guides(spacing) =>
      "It binds in its guides. Space them well over {spacing.ceil()} mm apart, or ease the climb."
    :gentler_climb => "The climb is too steep for any guides. Make it gentler."
    :no_wall if is_free_when_flipped(cam, friction) =>
      "It runs into a ledge from the wrong side. Flip the cam over."
    :no_wall => "It runs into a wall. Make that a slope."
  }
}

fn jams(rig: Rig) -> Text {
  var lines = List<Text>()
  for index, cam in rig.design.cams {
    found = rig.surveys[index].jamming.jams
    for cure, alike in found.group_by(jam => advice(cam, jam, rig.design.friction)) {
      lines.push("{cam.name} jams {places(cam, alike)}.")
      lines.push("  {cure}")
    }
  }

  section("Jams", lines)
}

fn near_jams(rig: Rig) -> Text {
  friction = rig.design.friction * friction_margin
  var lines = List<Text>()
  for index, cam in rig.design.cams {
    survey = rig.surveys[index]
    if survey.jams() { continue }
    found = guides.jamming_on(survey.route, cam, friction).jams
    if not found.is_empty() { lines.push("{cam.name} would jam {places(cam, found)}.") }
  }

  section("Close to jamming, if damp or wear raises the friction to {friction.round_to(3)}", lines)
}

fn result_of(design: Design, run: Run) -> Text {
  var faults = run.rods
    .filter(rod => verdict.jumps(rod, design))
    .map(rod => "{design.cams[rod.cam].name} jumps")
  if verdict.is_hard(run, design) { faults.push("hard to turn") }
  if faults.is_empty() { "fine" } else { faults.join(", ") }
}

fn speeds(design: Design, outcome: Verdict) -> Text {
  var rows: List<List<Text>> = [["Turns a minute", "Hardest effort", "Highest jump", "Result"]]
  for run in outcome.runs {
    peak = run.peak else return ""
    jump = run.rods.map(rod => rod.worst_jump.height).max() else panic("a peak needs a rod")
    effort = newtons(peak.effort, design)
    rows.push(["{run.speed}", effort, jump_height(jump, design), result_of(design, run)])
  }

  heading = if outcome.jams { "Speeds, with the rods that jam lifted out" } else { "Speeds" }
  section(
    "{heading} (allowing {design.max_effort} N at the handle, and jumps of {design.max_jump} mm)",
    unicode.format_table(rows, [:right, :right, :right]).lines().map(line => copy line),
  )
}

fn moment(tick: Int) -> Text {
  degrees = tick % trial.ticks_per_turn * 360 / trial.ticks_per_turn
  "{degrees}° into turn {tick / trial.ticks_per_turn + 1}"
}

fn troubles(design: Design, outcome: Verdict) -> Text {
  var lines = List<Text>()
  for run in outcome.runs {
    for rod in run.rods.filter(rod => verdict.jumps(rod, design)) {
      cam = design.cams[rod.cam]
      angle = cam.drawn_angle(rod.worst_jump.left_at).round().floor_mod(360.0)
      height = jump_height(rod.worst_jump.height, design)
      lines.push(
        "At {run.speed}, {cam.name} jumps {height}, taking off at {angle}° on its outline."
      )
    }

    if verdict.is_hard(run, design) and run.peak is some(peak) {
      effort = newtons(peak.effort, design)
      lines.push("At {run.speed}, the handle needs {effort} at {moment(peak.tick)}.")
      percent = 100.0 * F64(run.hard_ticks) / F64(run.ticks)
      share = if percent < 1.0 { "under 1%" } else { "{percent.round()}%" }
      heaviest = design.cams[peak.heaviest_cam].name
      lines.push("  The heaviest load there is {heaviest}. It's too hard for {share} of the cycle.")
    }
  }

  section("Trouble", lines)
}

fn later_cycles(design: Design, outcome: Verdict) -> Text {
  var lines = List<Text>()
  for run in outcome.runs {
    turns = run.ticks / trial.ticks_per_turn
    tested = turns.with_noun("turn", "turns")
    if not run.restless.is_empty() {
      names = run.restless.map(cam => design.cams[cam].name).join(" and ")
      lines.push("At {run.speed}, {names} hadn't settled after {tested}. Later ones may be worse.")
    } else if turns > design.cycle {
      lines.push("At {run.speed}, every rod had settled after {tested}.")
    }
  }

  section("Rods that bounce on from one cycle into the next (the charts show the first)", lines)
}

fn bounces(design: Design, run: Run) -> Text {
  lines = run.rods
    .filter(rod => rod.highest_bounce >= 0.1)
    .map(
      rod => "{design.cams[rod.cam].name} bounces {rod.highest_bounce.to_fixed(1)} mm when it lands."
    )
  section("Bounces at {run.speed} turns a minute", lines)
}

fn suggestions(design: Design, outcome: Verdict, offers: [Suggestion]) -> Text {
  if outcome.jams { return "" }
  main = outcome.main_run()
  peak = main.hardest()
  effort = newtons(peak.effort, design)
  var lines: List<Text> = [
    "At {main.speed} turns a minute, the hardest effort is {effort}, at {moment(peak.tick)}.",
  ]
  glued = design.cams.filter(cam => cam.is_glued).map(cam => cam.name)
  if glued.size == design.cams.size {
    lines.push("Every cam is glued, so there's nothing to rotate.")
  } else {
    if not glued.is_empty() { lines.push("Left as glued: {glued.join(", ")}.") }
    if offers.is_empty() {
      lines.push("No rotation was found that makes it noticeably easier.")
    }
  }

  for index, offer in offers {
    lines.push("Suggestion {index + 1} brings that down to {newtons(offer.effort, design)}:")
    for at, cam in design.cams {
      rotation = offer.retiming.design.cams[at].rotation
      if rotation != cam.rotation {
        lines.push("  Set {cam.name} to `rotation {rotation}` (it's now {cam.rotation}).")
      } else if offers.any(other => other.retiming.design.cams[at].rotation != rotation) {
        lines.push("  Keep {cam.name} at `rotation {rotation}`, or put it back if you've moved it.")
      }
    }

    if offer.outcome.recommended is some(speed) and speed != outcome.recommended {
      lines.push("  It could then be turned at up to {speed} turns a minute.")
    }
  }

  section("Spreading out the lifts", lines)
}

fn conclusion(design: Design, outcome: Verdict) -> Text {
  proved require outcome.is_true_to(design)

  tested = what_was_tested(design, outcome) else return "{recommendation(outcome)}\n"
  section(recommendation(outcome), [tested])
}

// What goes under a recommendation. It's none if no speed is recommended.
pub fn what_was_tested(design: Design, outcome: Verdict) -> Text? {
  proved require outcome.is_true_to(design)

  cleared = verdict.cleared_speeds(design, outcome).map(speed => "{speed}")
  if cleared.is_empty() { return none }
  "That was tested at {cleared.join(", ")}. Other speeds can be worse."
}

pub fn recommendation(outcome: Verdict) -> Text {
  if outcome.recommended is some(speed) {
    return "Recommended speed: up to {speed} turns a minute."
  }

  if outcome.jams { return "No recommended speed: this design jams." }
  "No recommended speed: there's trouble even at {outcome.runs[0].speed} turns a minute."
}
