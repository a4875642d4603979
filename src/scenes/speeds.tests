// The table of speeds, the trouble that's found at each, and the speed that's recommended.
import server/scenarios { CommandResult, read_file, run_command }
import ../main { recommending, run_design, with_tool }
import ../rig { Rig }
import ../samples { Grams, Shape, cam_lines, design_of, drawn_cams }
import ../suggest
import ../verdict
import ../view { first_turn }
import ./pictures { heading_of }

// Every number in these lines that's followed by `unit`.
fn figures_in(lines: [Str], unit: Str) -> List<F64> {
  var figures = List<F64>()
  for line in lines {
    words = line.split_in(ascii_set(" ,:<")).list()
    for at in 1..words.size {
      if words[at] == unit {
        figures.push(words[at - 1].to_float() else panic("bad figure"))
      }
    }
  }

  figures
}

test "a design that works gets a speed, and its trouble at faster ones" with scenarios {
  with_tool(() => {
    CommandResult { exit_code, stdout, stderr } = run_command("workshop")
    expect (exit_code, stderr) == (0, "")
    expect stdout.starts_with("The full cycle is 3 turns of the crank.\n")
    expect stdout.contains("  cat makes 1 turn, backward\n")
    expect stdout.contains("At 150, hammer jumps 1.3 mm, taking off at 130° on its outline.\n")

    // The cat takes 36 degrees of the crank to fall 22 mm, and its landing is felt over the next 5.
    expect stdout.contains("At 90, the handle needs 4.07 N at 40° into turn 1.\n")
    expect stdout.contains("hammer bounces 1.6 mm when it lands.\n")
    expect stdout.ends_with(recommending(60, "15, 30, 45, 60"))
  })
}

// This rod jumps at 117, between two speeds that work.
const tossed = "outline 0:20 120:38 140:38 230:20"

test "a recommendation says which speeds were tested, and so does its picture" with scenarios {
  with_tool(() => {
    tested = "That was tested at 15, 30, 45, 60, 90, 120. Other speeds can be worse."
    outcome = run_design("friction 0.2\n{cam_lines("a", tossed, grams: 150)}", "--picture out.svg")
    expect outcome.stdout.ends_with("\nRecommended speed: up to 120 turns a minute.\n  {tested}\n")
    expect (read_file("out.svg") else panic("no picture")).contains(">{tested}</text>")
  })
}

type Pace = Int where 15 <= it <= 130
type Paces = List<Pace> where 1 <= it.size <= 8

// Whether each speed works is found by a run that tests just that one.
test "the speeds that are named are those that work, up to the first that doesn't" (
  listed: Paces,
  is_tossed: Bool,
) with scenarios {
  set_time_limit(120s)
  shape = if is_tossed { tossed } else { "outline 0:20 180:40 210:20" }
  cam = "friction 0.2\n{cam_lines("a", shape, grams: 150)}"
  with_tool(() => {
    var working = List<Text>()
    for speed in Set.of(listed).keys().sorted() {
      if run_design("speeds {speed}\n{cam}").exit_code != 0 { break }
      working.push("{speed}")
    }

    speeds = listed.map(speed => "{speed}").join(" ")
    stdout = run_design("speeds {speeds}\n{cam}", "--picture out.svg").stdout
    heading = heading_of(read_file("out.svg") else panic("no picture")).map(line => line.1)
    expect stdout.ends_with("\n\n{heading.join("\n  ")}\n")
    if working.last() is some(fastest) {
      expect heading[0] == "Recommended speed: up to {fastest} turns a minute."
      expect heading[1] == "That was tested at {working.join(", ")}. Other speeds can be worse."
    } else {
      expect heading[0].starts_with("No recommended speed") and not stdout.contains("was tested")
    }
  })
}

test "a rod that never settles is named, with how long it was tested" with scenarios {
  with_tool(() => {
    rattle = cam_lines("a", "snail 20 28 8")
    stdout = run_design("friction 0.3\nbounce 0.6\nspeeds 15 90\n{rattle}").stdout
    expect stdout.contains(
      "the first)\n  At 90, a hadn't settled after 1,000 turns. Later ones may be worse.\n\n"
    )
    expect not run_command("workshop").stdout.contains("settled")
  })
}

// These are wood in a ledge's corner, a slope that's deeper than its ledge, a nick, and a slope
// that comes after the rod has landed.
test "the table shows just the jumps that a ledge doesn't excuse" with scenarios {
  (outline, speeds, jumps, tested) = each(
    ("0:20 340:40 340:23 344:21 350:20", "30 60 120", [0.0, 0.0, 0.1], "30, 60, 120"),
    ("0:20 180:40 180:36 210:20", "30 60 90", [0.0, 0.1, 2.2], "30, 60"),
    ("0:20 180:40 180:39.99 210:20", "15 60 120", [0.2, 4.0, 14.8], "15"),
    ("0:20 120:42 120:31 240:30 255:20", "30 60 90", [0.7, 2.9, 6.1], "30"),
  )
  with_tool(() => {
    cam = cam_lines("a", "outline {outline}")
    stdout = run_design("friction 0.3\nspeeds {speeds}\n{cam}").stdout
    expect figures_in(stdout.lines().filter(line => line.contains(" N   ")), "mm") == jumps
    expect stdout.ends_with("  That was tested at {tested}. Other speeds can be worse.\n")
  })
}

// README.md gives this as a limit. The extra point is on the fall, so the cam's shape is the same.
test "a point on a fall that's just under 60 degrees can make its lower part a ledge"
    with scenarios {
  (point, jump) = each(("", "18.4"), ("301.7:38", "2.1"))
  cam = cam_lines("a", "outline 0:20 300:40 {point} 317:20")
  with_tool(() => {
    expect run_design("friction 0.3\nspeeds 120\n{cam}").stdout.contains("a jumps {jump} mm,")
  })
}

test "a jump that's just over its limit is rounded up" with scenarios {
  with_tool(() => {
    stdout = run_design("friction 0.2\nspeeds 90 117 120\n{cam_lines("a", tossed, 150)}").stdout
    expect stdout.contains("""
                    90          1.35 N        0.6 mm  fine
                   117          1.79 N        1.1 mm  a jumps
                   120          1.85 N        0.7 mm  fine

      Trouble
        At 117, a jumps 1.1 mm, taking off at 140° on its outline.
      """)
    expect stdout.ends_with(recommending(90, "90"))

    strict = run_design("friction 0.3\nspeeds 60\nmax-jump 0.01\n{cam_lines("a", "snail 20 40")}")
    expect strict.stdout.contains("1.05 N        0.1 mm  a jumps\n")
    expect strict.stdout.contains("At 60, a jumps 0.1 mm,") and strict.exit_code == 1
  })
}

test "an effort that's just over its limit is rounded up" with scenarios {
  cam = cam_lines("a", "snail 18 33 4\non slow\nflipped", grams: 150, spacing: 80)
  with_tool(() => {
    stdout = run_design("friction 0.3\nspeeds 60 90\ngear crank 12 drives slow 24\n{cam}").stdout
    expect stdout.contains("""
                    60          3.42 N        0.0 mm  fine
                    90          5.01 N        0.1 mm  hard to turn

      Trouble
        At 90, the handle needs 5.01 N at 29° into turn 1.
      """)
    expect stdout.ends_with(recommending(60, "60"))
    expect run_command("design --speed 90").stdout.contains("handle\n      5.1 N │")
  })
}

// The limits are put a hair under the jump and the efforts that the design really has.
test "no jump or effort that's over its limit is printed as within it, anywhere" (
  drawn: [(Shape, Grams); 2],
  speed: Pace,
  is_suggestion_hard: Bool,
) with scenarios {
  set_time_limit(120s)
  cams = drawn_cams(drawn)
  text = "friction 0.3\nbounce 0\nspeeds {speed}\n{cams}"
  strict = design_of("max-effort 0.01\n{text}")
  outcome = verdict.judge(Rig(strict), first_turn)
  var effort = outcome.runs[0].hardest().effort
  if is_suggestion_hard {
    for offer in suggest.suggestions(Rig(strict), outcome) { effort = offer.effort }
  }

  jump = outcome.runs[0].rods.map(rod => rod.worst_jump.height).max() else panic("no rods")
  (max_effort, max_jump) = (effort - 1e-9, max(jump - 1e-9, 0.01))
  with_tool(() => {
    limits = "max-effort {max_effort}\nmax-jump {max_jump}\n"
    stdout = run_design(limits + text, "--picture out.svg").stdout
    printed = stdout + (read_file("out.svg") else panic("no picture"))
    lines = printed.lines().filter(line => {
      not line.contains("(allowing") and (is_suggestion_hard or not line.contains("down to"))
    })

    efforts = figures_in(lines, "N")
    expect efforts.size >= 5 and efforts.all(figure => figure > max_effort)
    jumps = figures_in(lines.filter(line => line.contains(" jumps")), "mm")
    expect (jumps.size >= 2) == (jump > max_jump) and jumps.all(figure => figure > max_jump)
  })
}
