// What a picture shows, and which files it may replace.
import server/scenarios { read_file, run_command, write_file }
import ../main { jammed, recommending, refusal, run_design, with_tool }
import ../samples { cam_lines }

// The lines of a picture's text that come before its note about the charts, and the y of each.
pub fn heading_of(svg: Str) -> List<(Int, Text)> {
  above = svg.cut_text("The charts show").0
  above.lines().filter_map(line => {
    (element, _) = line.cut_text("</text>")
    y = try (try element.cut_text(" y=\"").1).cut('"').0.to_int()
    text = try element.cut('>').1
    if text.is_empty() { none } else { (y, text.replace("&#39;", "'")) }
  })
}

test "a picture has every speed of every figure, and the effort" with scenarios {
  with_tool(() => {
    expect run_command("workshop --picture out.svg") == run_command("workshop")
    svg = read_file("out.svg") else panic("no picture")
    expect svg.starts_with("<svg ") and svg.contains("Recommended speed: up to 60 turns a minute.")
    expect svg.count("<polygon") == 4 + (4 + 1) * 6
    expect svg.contains(">limit<")
  })
}

test "a long list of tested speeds is wrapped in a picture, above all the rest" with scenarios {
  speeds = List.filled_by(60, i => "{941 + i}")
  with_tool(() => {
    design = "friction 0.3\nspeeds {speeds.join(" ")}\n{cam_lines("a", "outline 0:20")}"
    stdout = run_design(design, "--picture out.svg").stdout
    expect stdout.ends_with(recommending(1000, speeds.join(", ")))

    svg = read_file("out.svg") else panic("no picture")
    notes = heading_of(svg).split_off(1)
    expect stdout.ends_with("  {notes.map(note => note.1).join(" ")}\n")
    expect notes.all(note => 30.0 + 7.7 * F64(note.1.size) <= 980.0)
    expect notes.map(note => note.0) == [58, 74, 90]
    expect svg.contains("y=\"106\">The charts show") and svg.contains("y=\"128\">941<")
    expect svg.contains("translate(0 148)") and svg.contains("viewBox=\"0 0 980 498\"")
  })
}

test "a picture marks each jam, and escapes names" with scenarios {
  with_tool(() => {
    text = "friction 0.3\n{cam_lines("<b>&", "snail 20 30 3\nflipped")}"
    expect run_design(text, "--picture out.svg").exit_code == 1
    svg = read_file("out.svg") else panic("no picture")
    expect svg.count("<polyline") == 3 and svg.contains("&lt;b&gt;&amp;")
  })
}

fn picture_of(details: Str) -> Text {
  _ = run_design("friction 0.3\nspeeds 30\n{cam_lines("a", details)}", "--picture out.svg")
  read_file("out.svg") else panic("no picture")
}

// This cam is 58 mm high, so a millimeter is a unit of the picture. Its notch is at the top.
test "a picture has each foot to scale, resting on its cam" with scenarios {
  (foot, element) = each(
    ("flat 20", "<rect x='-10.0' y='-32.9' width='20.0' height='3'"),
    ("round 20", "<path d='M -10.0 -39.5 A 10.0 10.0 0 0 0 10.0 -39.5 Z'"),
    ("roller 20", "<circle cy='-39.5' r='10.0'"),
    ("roller 2", "<circle cy='-21.0' r='1.0'"),
  )
  shape = "outline 5:20 5:30 90:30 180:58 270:30 355:30 355:20"
  with_tool(() => {
    expect picture_of("{shape}\nfoot {foot}\n{each("", "flipped")}").contains(element)
  })
}

// This plate's edge meets the wall 15 mm up, which is just halfway between two tenths of a unit.
test "a foot is drawn in the same place whichever way its cam faces" with scenarios {
  details = "outline 45:5 45:40 180:40 200:5\nfoot flat 30\n{each("", "flipped")}"
  with_tool(() => {
    expect picture_of(details).contains("<rect x='-21.8' y='-24.7'")
  })
}

test "a cam is drawn smaller to make room for a large foot" with scenarios {
  with_tool(() => {
    svg = picture_of("outline 0:20\nfoot roller 96")
    expect svg.contains("<circle cy='-34.0' r='24.0'") and svg.contains("0.0,-10.0 ")
    expect picture_of("outline 0:20\nfoot flat 232").contains("x='-58.0' y='-13.0' width='116.0'")
  })
}

test "a picture is red just where a foot binds" with scenarios {
  with_tool(() => {
    expect not picture_of("outline 0:29 90:29 90:29.2 180:58\nfoot roller 30").contains("<polyline")

    // It meets this wall 4.1 mm above its bottom, and binds up to and on the corner.
    (wall, face, corner) = each(
      ("0:20 90:20 90:58 180:58", "-24.1,0.0 -58.0,0.0", "-58.0,0.0"),
      ("0:20 180:58 270:58 270:20\nflipped", "58.0,0.0 24.1,0.0", "58.0,0.0"),
    )
    svg = picture_of("outline {wall}\nfoot round 9").replace("-0.0", "0.0")
    expect svg.count("<polyline") == 2
    expect svg.contains("points='{face}'")
    expect svg.contains("points='{corner} {corner}'")
  })
}

test "a picture never replaces the design, and one that can't be saved is reported" with scenarios {
  with_tool(() => {
    expect run_command("jammed --picture ./jammed")
      == refusal("--picture would overwrite the design")
    expect read_file("jammed") == jammed.utf8_lossy()
    expect run_command("jammed --picture nowhere/out.svg").exit_code == 3
  })
}

const not_a_picture = "--picture would overwrite a file that isn't a picture"

test "forgetting the picture's name doesn't cost another design" with scenarios {
  [bird, cat] = [("bird", 50), ("cat", 80)].map(((name, grams)) => {
    "friction 0.3\nspeeds 30 60\n{cam_lines(name, "snail 20 35", grams, spacing: 60)}"
  }) else {
    panic("there are two designs")
  }

  with_tool(() => {
    for (name, text) in [("a.cams", bird), ("b.cams", cat)] { write_file(name, text) }
    expect run_command("--picture a.cams b.cams") == refusal(not_a_picture)
    expect read_file("a.cams") == bird

    write_file("old.SVG", "<svg/>\n")
    expect run_command("a.cams --picture old.SVG") == run_command("a.cams")
    expect read_file("old.SVG")?.contains("Recommended speed: up to 60") == true
  })
}

test "a picture replaces a file only if it's called .svg, and a new one may have any name"
    with scenarios {
  pictures = ["old.svg", "OLD.SVG", "old.cams.sVg", ".svg"]
  others = ["notes", "svg", "oldsvg", "old.svg.cams", "old.svgz", "old.png"]
  (name, kept) = (each(pictures[..] + others), each("", "<svg/>", "friction 0.3"))
  with_tool(() => {
    usual = run_command("jammed --picture {name}")
    picture = read_file(name) else panic("no picture")
    expect usual == run_command("jammed") and picture.starts_with("<svg ")

    write_file(name, kept)
    again = run_command("jammed --picture {name}")
    if pictures.has(name) {
      expect again == usual and read_file(name) == picture
    } else {
      expect again == refusal(not_a_picture) and read_file(name) == kept
    }
  })
}
