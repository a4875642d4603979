// Reads a design file. README.md describes the format.
part proofs/teeth

import ./design { Cam, Design, Mesh, Rod, Shaft, Speed }
import ./foot { Foot, Kind }
import ./gears
import ./lines { Line, Mistake }
import ./outline { Outline, Point }

const design_keywords = [
  "friction", "bounce", "speeds", "handle", "max-effort", "max-jump", "gear", "together",
]

const shape_keywords = ["outline", "snail", "eccentric"]

const cam_keywords = [
  "on", "rotation", "flipped", "weight", "guide-spacing", "guide-height", "foot", "glued",
]

const usual_speeds: List<Speed> = [15, 30, 45, 60, 90, 120]
const usual_guide_clearance = 10.0
const usual_foot_clearance = 1.0

// A `cam` line, and the lines that describe that cam.
data Section { heading: Line, lines: List<Line> }

spec fn gear_lines(all: [Line]) -> [Line] { all.filter(line => line.keyword == "gear") }

// There's the crank, and then a shaft for each `gear` line, with the teeth that it gives.
spec fn are_shafts_of(shafts: [Shaft], written: [Line]) -> Bool {
  shafts.size == written.size + 1
    and shafts[0].name == "crank"
    and shafts[0].meshes.is_empty()
    and every i, line in written {
      any parent in 0..=i { is_driven_as_written(shafts[i + 1], shafts[parent], line) }
    }
}

spec fn is_driven_as_written(shaft: Shaft, parent: Shaft, line: Line) -> Bool {
  [source, driver, _, name, driven] = line.words else return false
  mesh = shaft.meshes.last() else return false
  parent.name == source
    and shaft.name == name
    and shaft.meshes == parent.meshes + [mesh]
    and driver.to_int() == mesh.driver
    and driven.to_int() == mesh.driven
}

// If this is a `together` line, all the cams that it names are in one group.
spec fn is_obeyed(line: Line, cams: [Cam]) -> Bool {
  line.keyword != "together" or every a in 0..cams.size {
    every b in 0..cams.size {
      if line.words.has(cams[a].name) and line.words.has(cams[b].name) {
        cams[a].group == cams[b].group
      }
    }
  }
}

pub fn parse(text: Str) -> Design {
  claim if succeeds { are_shafts_of(result.shafts, gear_lines(lines.split(text))) }
  claim if succeeds {
    (every shaft in result.shafts { shaft.has_true_ratio() })
      and every cam in result.cams { result.shafts.has(cam.shaft) }
  }

  // The cycle is the fewest crank turns after which the teeth have brought every shaft home.
  claim if succeeds {
    (every shaft in result.shafts { shaft.is_home_after(result.cycle) })
      and every turns in 1..result.cycle {
        any shaft in result.shafts { not shaft.is_home_after(turns) }
      }
  }

  claim if succeeds {
    every line in lines.split(text) { is_obeyed(line, result.cams) }
  }

  // No foot passes through its guide.
  claim if succeeds {
    every cam in result.cams { cam.rod.has_room(cam.outline) }
  }

  (general, sections) = sort_lines(lines.split(text))
  shafts = read_shafts(general)
  var cams = List<Cam>()
  for section in sections {
    invariant has_no_namesakes(cams)
    invariant every cam in cams { cam.rod.has_room(cam.outline) }

    cam = read_cam(section, shafts, group: cams.size)
    if cams.any(other => other.name == cam.name) {
      fail section.heading.mistake("there's already a cam named `{cam.name}`")
    }

    cams.push(cam)
  }

  if cams.is_empty() {
    fail whole_file("there are no cams; begin one with a line like `cam bird`")
  }

  for at, line in general {
    invariant every done in 0..at { is_obeyed(general[done], cams) }
    invariant every cam in cams { cam.rod.has_room(cam.outline) }

    if line.keyword == "together" { read_together(line, edit cams) }
  }

  cycle = cycle_of(shafts)
    else fail whole_file("these gears take too many turns to repeat for the cycle to be counted")
  Design {
    shafts,
    cams,
    cycle,
    speeds: read_speeds(general),
    friction: lines.find_measure(general, "friction", :friction)
      else fail whole_file("the wood's friction is missing; add a line like `friction 0.3`"),
    bounce: lines.find_measure(general, "bounce", :bounce) else 0.3,
    handle_length: lines.find_measure(general, "handle", :length) else 40.0,
    max_effort: lines.find_measure(general, "max-effort", :newtons) else 5.0,
    max_jump: lines.find_measure(general, "max-jump", :length) else 1.0,
  }
}

fn cycle_of(shafts: [Shaft]) -> gears.Count? {
  proved require every shaft in shafts { shaft.has_true_ratio() }
  claim if result is some(cycle) {
    (every shaft in shafts { shaft.is_home_after(cycle) }) and every turns in 1..cycle {
      any shaft in shafts { not shaft.is_home_after(turns) }
    }
  }

  prove every shaft in shafts {
    every turns: Int {
      if turns >= 1 {
        gears.is_home(shaft.ratio, turns) == shaft.is_home_after(turns)
      }
    }
  } by {
    teeth_agree_with_ratio(shaft)
  }

  gears.cycle_turns(shafts.map(shaft => shaft.ratio))
}

fn whole_file(message: Str) -> Mistake { Mistake { line: none, message } }

// Separates the lines about the whole design from those about each cam.
fn sort_lines(all: [Line]) -> (List<Line>, List<Section>) {
  claim if succeeds { gear_lines(result.0) == gear_lines(all) }
  claim if succeeds {
    every line in all { line.keyword != "together" or result.0.has(line) }
  }

  var general = List<Line>(), sections = List<Section>()
  for line in all {
    if line.keyword == "cam" {
      sections.push(Section { heading: line, lines: [] })
    } else if design_keywords.has(line.keyword) {
      // An indented `friction` would look as if it were for one cam, so we don't accept it there.
      if not sections.is_empty() and line.keyword != "together" and line.keyword != "gear" {
        fail line.mistake("`{line.keyword}` is for the whole design, so put it above the first cam")
      }

      general.push(line)
    } else if shape_keywords.has(line.keyword) or cam_keywords.has(line.keyword) {
      if sections.is_empty() {
        fail line.mistake("`{line.keyword}` belongs below a `cam` line")
      }

      sections[sections.size - 1].lines.push(line)
    } else {
      known = [
        design_keywords.join(", "),
        "cam",
        shape_keywords.join(", "),
        cam_keywords.join(", "),
      ]
      fail line.mistake("`{line.keyword}` isn't one of: {known.join(", ")}")
    }
  }

  (general, sections)
}

fn read_speeds(general: [Line]) -> List<Speed> {
  line = lines.find(general, "speeds") else return usual_speeds
  if line.words.is_empty() { fail line.unlike("speeds 20 40 60") }
  var speeds = line.words.map(word => Speed(line.whole_number(word, 1, 1000)))
  speeds.sort()
  speeds.dedup()
  speeds
}

fn read_shafts(general: [Line]) -> List<Shaft> {
  claim if succeeds { are_shafts_of(result, gear_lines(general)) }
  claim if succeeds {
    every shaft in result { shaft.has_true_ratio() }
  }

  var shafts: List<Shaft> = [Shaft { name: "crank", ratio: gears.direct, meshes: [] }]
  written = general.filter(line => line.keyword == "gear")
  for at, line in written {
    invariant are_shafts_of(shafts, written[..at])
    invariant every shaft in shafts { shaft.has_true_ratio() }

    [source, driver, "drives", name, driven] =
      line.words else fail line.unlike("gear crank 12 drives slow 36")

    parent = find_shaft(line, source, shafts)
    if shafts.any(shaft => shaft.name == name) {
      fail line.mistake("the shaft `{name}` is already being turned")
    }

    mesh = Mesh {
      driver: line.whole_number(driver, 1, Int.max_value()),
      driven: line.whole_number(driven, 1, Int.max_value()),
    }

    ratio = parent.ratio.through(mesh.driver, mesh.driven)
      else fail line.mistake("this gear's ratio is too large to be counted")
    shafts.push(Shaft { name, ratio, meshes: parent.meshes + [mesh] })
  }

  shafts
}

fn find_shaft(line: Line, name: Str, shafts: [Shaft]) -> Shaft {
  shafts.first_where(shaft => shaft.name == name) else fail line.mistake(
    "`{name}` isn't one of the shafts: {shafts.map(shaft => shaft.name).join(", ")}"
  )
}

fn read_cam(section: Section, shafts: [Shaft], group: Int) -> Cam {
  claim if succeeds {
    shafts.has(result.shaft) and result.rod.has_room(result.outline)
  }

  [name] = section.heading.words else fail section.heading.unlike("cam bird")
  if name.chars.any(char => char.is_unsafe_to_print()) {
    fail section.heading.mistake("this name has a character that can't be printed")
  }

  shape = read_shape(section)
  var cam = Cam { name, shaft: shafts[0], outline: shape, rod: read_rod(section, shape), group }
  if lines.find(section.lines, "on") is some(line) {
    cam.shaft = find_shaft(line, line.only_word(), shafts)
  }

  if lines.find(section.lines, "rotation") is some(line) {
    cam.rotation = line.whole_number(line.only_word(), -360, 360).floor_mod(360)
  }

  cam.is_flipped = lines.has_flag(section.lines, "flipped")
  cam.is_glued = lines.has_flag(section.lines, "glued")
  cam
}

fn Section.lacks(self, example: Str) -> Mistake {
  @heading.mistake("this cam needs a line like `{example}`")
}

fn read_rod(section: Section, shape: Outline) -> Rod {
  claim if succeeds { result.has_room(shape) }

  foot = read_foot(section)
  prove if foot is some(shod) { 0.01 <= shod.width <= 10_000.0 }
  highest = shape.highest()
  reach = highest + (foot?.height() else 0.0)
  prove if highest.abs() <= 1e9 { reach.abs() <= 2e9 }
  guide_height = match lines.find(section.lines, "guide-height") {
    some(line) => read_guide_height(line, highest, reach)
    none => usual_guide_height(highest, reach)
  }

  prove if highest.abs() <= 1e9 { reach < guide_height }
  Rod {
    grams: lines.find_measure(section.lines, "weight", :grams) else fail section.lacks("weight 40"),
    guide_spacing: lines.find_measure(section.lines, "guide-spacing", :length)
      else fail section.lacks("guide-spacing 50"),
    guide_height,
    foot,
  }
}

// `reach` is the top of a foot that rests on the cam's `highest` point. With no foot, they're
// equal.
fn usual_guide_height(highest: F64, reach: F64) -> F64 {
  claim if highest.abs() <= 1e9 and reach.abs() <= 2e9 { reach < result }

  max(highest + usual_guide_clearance, reach + usual_foot_clearance)
}

fn read_guide_height(line: Line, highest: F64, reach: F64) -> F64 {
  claim if succeeds and reach.abs() <= 2e9 { reach < result }

  // Rounding in the sum mustn't let a foot pass that only just touches.
  (culprit, limit) = if reach > highest { ("foot", reach + 1e-9) } else { ("cam", reach) }
  height = line.only_measure(:length)
  if height <= limit {
    fail line.mistake("the {culprit} reaches {reach.round_to(2)} mm, so it would hit this guide")
  }

  height
}

fn read_foot(section: Section) -> Foot? {
  line = try lines.find(section.lines, "foot")
  [name, width] = line.words else fail line.unlike("foot round 6")
  kind = Kind.from_name(name) else fail line.mistake(
    "`{name}` isn't one of the feet: {Kind.all.map(each => each.name).join(", ")}"
  )
  Foot { kind, width: line.measure(width, :length) }
}

fn read_shape(section: Section) -> Outline {
  shapes = section.lines.filter(line => shape_keywords.has(line.keyword))
  line = shapes.first() else fail section.lacks("outline 0:20 180:30")
  if shapes.all(shape => shape.keyword == "outline") { return read_outline(shapes) }
  if shapes.size > 1 {
    fail shapes[1].mistake("this cam already has a shape, on line {line.number}")
  }

  if line.keyword == "snail" { read_snail(line) } else { read_eccentric(line) }
}

fn read_outline(outline_lines: [Line]) -> Outline {
  var points = List<Point>()
  for line in outline_lines {
    if line.words.is_empty() { fail line.unlike("outline 0:20 180:30") }
    for word in line.words {
      (angle, some(radius)) = word.cut(':') else fail line.unlike("outline 0:20 180:30")

      // A much finer difference would be lost when 360 is added to an angle, or it's mirrored.
      // A -0 would give a ledge the slope of a wall.
      degrees = line.measure(angle, :angle).round_to(6).abs()
      point = Point { angle: degrees, radius: line.measure(radius, :length) }
      if points.last() is some(previous) and point.angle < previous.angle {
        fail line.mistake("`{word}` is out of order; list the angles from small to large")
      }

      points.push(point)
    }
  }

  Outline(points)
}

fn read_snail(line: Line) -> Outline {
  if line.words.size is not 2..=3 { fail line.unlike("snail 20 35") }
  (low, high) = (line.measure(line.words[0], :length), line.measure(line.words[1], :length))
  if low >= high { fail line.mistake("give the snail's smaller radius first") }
  ledges = if line.words.get(2) is some(word) { line.whole_number(word, 1, 360) } else { 1 }
  outline.snail(low, high, ledges)
}

fn read_eccentric(line: Line) -> Outline {
  if line.words.size != 2 { fail line.unlike("eccentric 25 8") }
  (radius, offset) = (line.measure(line.words[0], :length), line.measure(line.words[1], :length))
  if radius - offset < lines.Measure.length.low {
    fail line.mistake("the hole would be outside the disc")
  }

  outline.eccentric(radius, offset)
}

spec fn has_no_namesakes(cams: [Cam]) -> Bool {
  every a in 0..cams.size {
    every b in 0..a { cams[a].name != cams[b].name }
  }
}

// Cams that an earlier line joined stay together, and nothing changes but their groups.
spec fn only_joins(before: [Cam], after: [Cam]) -> Bool {
  after.size == before.size and every a in 0..after.size {
    identical(after[a], Cam { ..before[a], group: after[a].group }) and every b in 0..after.size {
      if before[a].group == before[b].group { after[a].group == after[b].group }
    }
  }
}

fn read_together(line: Line, edit cams: List<Cam>) {
  proved require has_no_namesakes(cams)
  claim only_joins(old cams, cams)
  claim if succeeds { is_obeyed(line, cams) }

  if line.words.size < 2 { fail line.unlike("together left-wing right-wing") }
  members = line.words.map(name => {
    cams.find_where(cam => cam.name == name) else fail line.mistake("there's no cam named `{name}`")
  })

  for at in 1..members.size {
    invariant every done in 0..at { cams[members[done]].group == cams[members[0]].group }

    join_groups(edit cams, members[0], members[at])
  }
}

fn join_groups(edit cams: List<Cam>, first: Size, second: Size) {
  require first < cams.size, second < cams.size
  claim cams.size == (old cams).size and cams[first].group == cams[second].group
  claim only_joins(old cams, cams)

  (kept, dropped) = (cams[first].group, cams[second].group)
  for edit cam in cams {
    if cam.group == dropped { cam.group = kept }
  }
}
