// These tests run the real main on a simulated machine.
import server/scenarios { CommandResult, read_file, run_command, start_command, write_file }
import ./model { Figure, Toy }
import ./samples { cam_lines, design_of, numbered_cams }
import ./scenes/advice { Offer, hardest_in, offers_in, rotated }
import ./scenes/pictures { heading_of }
import ./view { first_turn }

pub const workshop: [u8] = embed "../examples/workshop.cams"
pub const jammed: [u8] = embed "../examples/jammed.cams"
const reports = embed "scenes/reports/"

pub fn with_tool(scene: fn()) {
  scenarios.run(main, autostart: false, files: [("workshop", workshop), ("jammed", jammed)], scene)
}

pub fn run_design(text: Str, options: Str = "") -> CommandResult {
  write_file("design", text)
  run_command("design {options}")
}

// A run that prints just what's in scenes/reports/NAME.txt.
pub fn whole_report(name: Str, exit_code: u8) -> CommandResult {
  (_, text) = reports.first_where(file => file.0 == "{name}.txt") else panic("no such report")
  CommandResult { exit_code, stdout: text.utf8_lossy() }
}

pub fn effort_of(design: Str) -> F64 { hardest_in(run_design(design).stdout) }

pub fn refusal(message: Str) -> CommandResult {
  CommandResult { exit_code: 2, stderr: "camtest: {message}\n" }
}

pub fn recommending(speed: Int, tested: Str) -> Text {
  "\nRecommended speed: up to {speed} turns a minute.\n"
    + "  That was tested at {tested}. Other speeds can be worse.\n"
}

test "a design that works gets a speed, and its trouble at faster ones" with scenarios {
  with_tool(() => {
    CommandResult { exit_code, stdout, stderr } = run_command("workshop")
    expect (exit_code, stderr) == (0, "")
    expect stdout.starts_with("The full cycle is 3 turns of the crank.\n")
    expect stdout.contains("  cat makes 1 turn, backward\n")
    expect stdout.contains("At 150, hammer jumps 1.3 mm, taking off at 130° on its outline.\n")

    // The cat takes 36 degrees of the crank to fall 22 mm, and its landing is felt over the next 5.
    expect stdout.contains("At 90, the handle needs 4.07 N at 40° into turn 1.\n")
    expect stdout.contains("hammer bounces 1.6 mm when it lands.\n")
    expect stdout.ends_with(recommending(60, "15, 30, 45, 60"))
  })
}

// This rod jumps at 117, between two speeds that work.
const tossed = "outline 0:20 120:38 140:38 230:20"

test "a recommendation says which speeds were tested, and so does its picture" with scenarios {
  with_tool(() => {
    tested = "That was tested at 15, 30, 45, 60, 90, 120. Other speeds can be worse."
    outcome = run_design("friction 0.2\n{cam_lines("a", tossed, grams: 150)}", "--picture out.svg")
    expect outcome.stdout.ends_with("\nRecommended speed: up to 120 turns a minute.\n  {tested}\n")
    expect (read_file("out.svg") else panic("no picture")).contains(">{tested}</text>")
  })
}

type Pace = Int where 15 <= it <= 130
type Paces = List<Pace> where 1 <= it.size <= 8

// Whether each speed works is found by a run that tests just that one.
test "the speeds that are named are those that work, up to the first that doesn't" (
  listed: Paces,
  is_tossed: Bool,
) with scenarios {
  set_time_limit(120s)
  shape = if is_tossed { tossed } else { "outline 0:20 180:40 210:20" }
  cam = "friction 0.2\n{cam_lines("a", shape, grams: 150)}"
  with_tool(() => {
    var working = List<Text>()
    for speed in Set.of(listed).keys().sorted() {
      if run_design("speeds {speed}\n{cam}").exit_code != 0 { break }
      working.push("{speed}")
    }

    speeds = listed.map(speed => "{speed}").join(" ")
    stdout = run_design("speeds {speeds}\n{cam}", "--picture out.svg").stdout
    heading = heading_of(read_file("out.svg") else panic("no picture")).map(line => line.1)
    expect stdout.ends_with("\n\n{heading.join("\n  ")}\n")
    if working.last() is some(fastest) {
      expect heading[0] == "Recommended speed: up to {fastest} turns a minute."
      expect heading[1] == "That was tested at {working.join(", ")}. Other speeds can be worse."
    } else {
      expect heading[0].starts_with("No recommended speed") and not stdout.contains("was tested")
    }
  })
}

test "a rod that never settles is named, with how long it was tested" with scenarios {
  with_tool(() => {
    rattle = cam_lines("a", "snail 20 28 8")
    stdout = run_design("friction 0.3\nbounce 0.6\nspeeds 15 90\n{rattle}").stdout
    expect stdout.contains(
      "the first)\n  At 90, a hadn't settled after 1,000 turns. Later ones may be worse.\n\n"
    )
    expect not run_command("workshop").stdout.contains("settled")
  })
}

// These are a rounded foot, a slope that's deeper than its ledge, a nick, and a slope that comes
// after the rod has landed.
test "the table shows just the jumps that a ledge doesn't excuse" with scenarios {
  (outline, speeds, jumps, tested) = each(
    ("0:20 340:40 340:23 344:21 350:20", "30 60 120", [0.0, 0.0, 0.1], "30, 60, 120"),
    ("0:20 180:40 180:36 210:20", "30 60 90", [0.0, 0.1, 2.2], "30, 60"),
    ("0:20 180:40 180:39.99 210:20", "15 60 120", [0.2, 4.0, 14.8], "15"),
    ("0:20 120:42 120:31 240:30 255:20", "30 60 90", [0.7, 2.9, 6.1], "30"),
  )
  with_tool(() => {
    cam = cam_lines("a", "outline {outline}")
    stdout = run_design("friction 0.3\nspeeds {speeds}\n{cam}").stdout
    expect figures_in(stdout.lines().filter(line => line.contains(" N   ")), "mm") == jumps
    expect stdout.ends_with("  That was tested at {tested}. Other speeds can be worse.\n")
  })
}

test "a jump that's just over its limit is rounded up" with scenarios {
  with_tool(() => {
    stdout = run_design("friction 0.2\nspeeds 90 117 120\n{cam_lines("a", tossed, 150)}").stdout
    expect stdout.contains("""
                    90          1.35 N        0.6 mm  fine
                   117          1.79 N        1.1 mm  a jumps
                   120          1.85 N        0.7 mm  fine

      Trouble
        At 117, a jumps 1.1 mm, taking off at 140° on its outline.
      """)
    expect stdout.ends_with(recommending(90, "90"))

    strict = run_design("friction 0.3\nspeeds 60\nmax-jump 0.01\n{cam_lines("a", "snail 20 40")}")
    expect strict.stdout.contains("1.05 N        0.1 mm  a jumps\n")
    expect strict.stdout.contains("At 60, a jumps 0.1 mm,") and strict.exit_code == 1
  })
}

test "an effort that's just over its limit is rounded up" with scenarios {
  cam = cam_lines("a", "snail 18 33 4\non slow\nflipped", grams: 150, spacing: 80)
  with_tool(() => {
    stdout = run_design("friction 0.3\nspeeds 60 90\ngear crank 12 drives slow 24\n{cam}").stdout
    expect stdout.contains("""
                    60          3.42 N        0.0 mm  fine
                    90          5.01 N        0.1 mm  hard to turn

      Trouble
        At 90, the handle needs 5.01 N at 29° into turn 1.
      """)
    expect stdout.ends_with(recommending(60, "60"))
    expect run_command("design --speed 90").stdout.contains("handle\n      5.1 N │")
  })
}

test "input that can't be used is refused" with scenarios {
  with_tool(() => {
    expect run_command("x") == refusal("\"x\": no such file or folder")
    expect run_design("\nfriction")
      == refusal("there are no cams; begin one with a line like `cam bird`")
    expect run_design("\ncam") == refusal("line 2: write this like `cam bird`")
    expect run_design("friction 0\ngear crank 1 drives b {1 << 60}\n{cam_lines("a", "snail 2 3")}")
      == refusal("a cycle of 1,152,921,504,606,846,976 turns has too many steps to be counted")
    expect run_command("").exit_code == 2
    expect run_command("--help").stdout.contains("usage")
  })
}

test "a reader that goes away ends the tool with 141" with scenarios {
  with_tool(() => {
    process = start_command("jammed")
    process.close_output()
    expect process.wait_for_exit(1m) == 141
  })
}

test "the picture is saved even if the report's reader goes away" with scenarios {
  with_tool(() => {
    process = start_command("workshop --picture out.svg")
    process.close_output()
    expect process.wait_for_exit(1m) == 141
    expect run_command("workshop --picture usual.svg").exit_code == 0
    expect read_file("out.svg") == read_file("usual.svg")
  })
}

test "the charts show each figure and the effort, at the speed and turns asked for" with scenarios {
  with_tool(() => {
    stdout = run_command("workshop").stdout
    expect stdout.contains(
      "Charts at 60 turns a minute, for the whole cycle\n  left-arm\n    20.0 mm │"
    )
    expect stdout.contains("  cat\n    22.0 mm │")
      and stdout.contains("Effort at the handle\n      2.9 N │")
    expect run_command("workshop --speed 150 --turns 2-3").stdout
      .contains("Charts at 150 turns a minute, for turns 2 to 3 of 3\n")
    expect run_command("workshop --turns 4")
      == refusal("--turns goes past the cycle, which ends with turn 3")
    expect run_command("workshop --speed 7")
      == refusal("--speed isn't one of the design's speeds: [15, 30, 45, 60, 90, 150]")
    expect run_command("workshop --turns {each("0", "3-2", "a")}").exit_code == 2
  })
}

test "following a suggestion gives the effort and the speed that it promised" with scenarios {
  with_tool(() => {
    stdout = run_command("workshop").stdout
    expect stdout.contains("""
        Suggestion 1 brings that down to 1.95 N:
          Set left-arm to `rotation 205` (it's now 0).
          Set right-arm to `rotation 235` (it's now 30).
          It could then be turned at up to 90 turns a minute.
      """)
    followed = run_design(offers_in(stdout)[0].followed(workshop.utf8_lossy()))
    expect followed.stdout.contains(" 60          1.95 N ")
    expect followed.stdout.ends_with(recommending(90, "15, 30, 45, 60, 90"))
  })
}

test "the printed rotations keep a pair the same angle apart" with scenarios {
  with_tool(() => {
    lift = "outline 0:20 40:28 80:28 80:20"
    pairs = ["x", "y"].map(name => {
      cams = cam_lines("{name}1", lift) + cam_lines("{name}2", "{lift}\nrotation 350")
      "{cams}together {name}1 {name}2\n"
    })

    stdout = run_design("friction 0.2\nspeeds 30\n{pairs.join("")}").stdout
    [a, b] = offers_in(stdout).flat_map(offer => offer.instructions) else {
      panic("expected one pair to move")
    }

    expect (b.rotation - a.rotation).floor_mod(360) == 350
  })
}

const one_speed = "friction 0.3\nspeeds 30\n"

// Suggestion 1 moves c2, and suggestion 2 needs it where it was.
test "trying the first suggestion doesn't spoil the second" with scenarios {
  design = one_speed + numbered_cams([
    ("eccentric 30 10", 40),
    ("outline 40:25 140:40 150:40 180:25", 40),
    ("eccentric 30 10", 60),
  ])
  with_tool(() => {
    [first, second] = offers_in(run_design(design).stdout) else { panic("expected two offers") }
    expect second.effort == 0.59
    expect effort_of(second.followed(first.followed(design))) == 0.59
  })
}

const shapes = ["eccentric 30 10", "snail 20 30 2", "outline 40:25 140:40 150:40 180:25"]

type Shape = Int where 0 <= it < 3
type Grams = Int where 20 <= it <= 150

test "a suggestion gives the effort that it promises, whichever was tried before it" (
  drawn: [(Shape, Grams); 4],
) with scenarios {
  set_time_limit(120s)
  design = one_speed + numbered_cams(drawn.map(((shape, grams)) => (shapes[shape], grams)))
  with_tool(() => {
    offers = offers_in(run_design(design).stdout)
    for offer in offers {
      for earlier in offers {
        expect effort_of(offer.followed(earlier.followed(design))) == offer.effort
      }
    }
  })
}

// Every number in these lines that's followed by `unit`.
fn figures_in(lines: [Str], unit: Str) -> List<F64> {
  var figures = List<F64>()
  for line in lines {
    words = line.split_in(ascii_set(" ,:<")).list()
    for at in 1..words.size {
      if words[at] == unit {
        figures.push(words[at - 1].to_float() else panic("bad figure"))
      }
    }
  }

  figures
}

// The limits are put a hair under the jump and the efforts that the design really has.
test "no jump or effort that's over its limit is printed as within it, anywhere" (
  drawn: [(Shape, Grams); 2],
  speed: Pace,
  is_suggestion_hard: Bool,
) with scenarios {
  set_time_limit(120s)
  cams = numbered_cams(drawn.map(((shape, grams)) => (shapes[shape], grams)))
  text = "friction 0.3\nbounce 0\nspeeds {speed}\n{cams}"
  strict = design_of("max-effort 0.01\n{text}")
  outcome = verdict.judge(strict, first_turn)
  var effort = suggest.hardest(outcome, 0)
  if is_suggestion_hard {
    for offer in suggest.suggestions(strict, outcome) { effort = offer.effort }
  }

  jump = outcome.runs[0].rods.map(rod => rod.worst_jump.height).max() else panic("no rods")
  (max_effort, max_jump) = (effort - 1e-9, max(jump - 1e-9, 0.01))
  with_tool(() => {
    limits = "max-effort {max_effort}\nmax-jump {max_jump}\n"
    stdout = run_design(limits + text, "--picture out.svg").stdout
    printed = stdout + (read_file("out.svg") else panic("no picture"))
    lines = printed.lines().filter(line => {
      not line.contains("(allowing") and (is_suggestion_hard or not line.contains("down to"))
    })

    efforts = figures_in(lines, "N")
    expect efforts.size >= 5 and efforts.all(figure => figure > max_effort)
    jumps = figures_in(lines.filter(line => line.contains(" jumps")), "mm")
    expect (jumps.size >= 2) == (jump > max_jump) and jumps.all(figure => figure > max_jump)
  })
}

// Follows a suggestion through the model. It has to keep the timing of each of the `groups`, and
// give the effort that it promised.
fn expect_model_agrees(offer: Offer, toy: Toy, groups: [List<Int>], speed: Int) {
  var moved = copy toy
  for instruction in offer.instructions {
    index = instruction.cam.trim_prefix("c").to_int() else panic("bad name")
    expect instruction.now == toy.figures[index].rotation
    moved.figures[index].rotation = instruction.rotation
  }

  expect groups.all(members => is_only_sooner(toy, moved, members))
  felt = model.felt(moved.figures.map(figure => moved.motion(figure, speed)))
  expect (felt.max() else 0.0).is_near(offer.effort, 0.006)
}

// Whether one head start of the crank makes all these cams pass under their rods as they did.
fn is_only_sooner(before: Toy, after: Toy, members: [Int]) -> Bool {
  (was, now) = (before.figures[members[0]], after.figures[members[0]])

  // Any such head start turns the first cam to its new rotation, after some number of laps.
  laps = (F64(before.cycle()) * was.gearing()).round().to_int() else panic("too many laps")
  starts = List.filled_by(laps, lap => F64(now.rotation - was.rotation + 360 * lap) / was.gearing())
  moments = List.filled_by(50, i => F64(i * before.cycle()) * 7.2 + 0.123)
  starts.any(start => members.all(cam => moments.all(at => {
    after.figures[cam].radius_at(at).is_near(before.figures[cam].radius_at(at + start), 1e-6)
  })))
}

test "the printed rotations keep the timing of geared, backward and flipped cams" with scenarios {
  set_time_limit(120s)
  trains: List<List<(Int, Int)>> = [[], [(20, 20)], [(12, 36)], [(30, 15)], [(20, 30), (20, 20)]]
  (first, second) = each((0, 1), (0, 2), (3, 0), (1, 4), (2, 3))
  flips = each([false, false], [false, true], [true, false])
  lift = model.corners("0:20 50:28 80:28 160:20")
  pair: List<Figure> = [
    Figure { corners: lift, teeth: trains[first], is_flipped: flips[0], rotation: 10 },
    Figure { corners: lift, teeth: trains[second], is_flipped: flips[1], rotation: 345 },
  ]

  // The two pairs lift at the same moments, so one of them has to move.
  toy = Toy { figures: pair + pair, friction: 0.2 }
  with_tool(() => {
    printed = run_design("speeds 45\n{toy.file()}together c0 c1\ntogether c3 c2").stdout
    offers = offers_in(printed)
    expect not offers.is_empty()
    for offer in offers { expect_model_agrees(offer, toy, [[0, 1], [2, 3]], 45) }
  })
}

test "that check notices a cam that's rotated the wrong way, or by the wrong amount" {
  lift = model.corners("0:20 50:28 80:28 160:20")
  toy = Toy {
    figures: [Figure { corners: lift }, Figure { corners: lift, teeth: [(30, 15)] }],
    friction: 0.2,
  }

  var moved = copy toy
  (moved.figures[0].rotation, moved.figures[1].rotation) = (40, each(80, 280, 40, 81))
  expect is_only_sooner(toy, moved, [0, 1]) == (moved.figures[1].rotation == 80)
}

test "an angle that's all but 0 is taken as 0" with scenarios {
  with_tool(() => {
    tiny = run_design("friction 0.2\n{cam_lines("a", "outline 1e-300:20 160:30 360:30")}")
    expect tiny == run_design("friction 0.2\n{cam_lines("a", "outline 0:20 160:30 360:30")}")
    expect tiny.exit_code == 0
  })
}

test "glued cams are named in the file's order, and their loads still count" with scenarios {
  design = """
    friction 0.3
    speeds 30 60
    gear crank 12 drives slow 24

    cam mill
      on slow
      eccentric 30 9
      foot flat 30
      weight 150
      guide-spacing 50
      rotation 45
      glued

    cam hen
      outline 0:20 120:30 140:30 280:20
      foot round 6
      weight 90
      guide-spacing 50
      rotation 300

    cam cock
      glued
      eccentric 26 8
      weight 110
      guide-spacing 50
    """
  with_tool(() => {
    expect run_design(design) == whole_report("glued-mill-and-cock", exit_code: 0)
  })
}

// The lines of a report's section on spreading out the lifts, and the report without them.
fn split_at_advice(stdout: Str) -> (List<Text>, Text) {
  (before, some(rest)) = stdout.cut_text("Spreading out the lifts\n") else return ([], stdout)
  (advice, some(after)) = rest.cut_text("\n\n") else panic("nothing follows the advice")
  (advice.lines().map(line => copy line.trim_prefix("  ")), before + after)
}

// Returns the advice for a design, once it has checked that nothing else depends on the glue.
fn advice_with_glue(design: Str) -> List<Text> {
  loose = run_design(design.replace("glued", ""), "--picture loose.svg")
  glued = run_design(design, "--picture glued.svg")
  (advice, rest) = split_at_advice(glued.stdout)
  (loose_advice, loose_rest) = split_at_advice(loose.stdout)
  expect (glued.exit_code, glued.stderr, rest) == (loose.exit_code, "", loose_rest)
  expect advice.first() == loose_advice.first() and not loose.stdout.contains("glued")
  expect read_file("glued.svg") == (read_file("loose.svg") else panic("no picture"))
  advice
}

const two_speeds = "friction 0.3\nspeeds 30 60\n\n"
const smith = cam_lines("smith", "outline 0:20 150:34 170:34 320:20", grams: 120)
const dog = cam_lines("dog", "outline 0:20 190:32 200:32 340:20\nrotation 20", grams: 100)

test "whichever of two cams is glued, the other is rotated" with scenarios {
  (cams, glued, move) = each(
    ("{smith}glued\n{dog}", "smith", "dog to `rotation 200` (it's now 20)"),
    ("{smith}{dog}glued", "dog", "smith to `rotation 180` (it's now 0)"),
  )
  with_tool(() => {
    expect advice_with_glue(two_speeds + cams) == [
      "At 60 turns a minute, the hardest effort is 1.06 N, at 4° into turn 1.",
      "Left as glued: {glued}.",
      "Suggestion 1 brings that down to 0.79 N:",
      "  Set {move}.",
    ]
  })
}

test "if every cam is glued, one line says so" with scenarios {
  with_tool(() => {
    expect advice_with_glue("{two_speeds}{smith}glued\n{dog}glued") == [
      "At 60 turns a minute, the hardest effort is 1.06 N, at 4° into turn 1.",
      "Every cam is glued, so there's nothing to rotate.",
    ]
  })
}

test "glued cams are named even if no rotation is found" with scenarios {
  moth = cam_lines("moth", "eccentric 20 2", grams: 2)
  with_tool(() => {
    expect advice_with_glue("{two_speeds}{smith}glued\n{dog}glued\n{moth}") == [
      "At 60 turns a minute, the hardest effort is 1.07 N, at 4° into turn 1.",
      "Left as glued: smith, dog.",
      "No rotation was found that makes it noticeably easier.",
    ]
  })
}

test "a loose cam that a glued one holds isn't said to be glued" with scenarios {
  with_tool(() => {
    expect advice_with_glue("{two_speeds}{smith}glued\n{dog}together smith dog")[1..]
      == ["Left as glued: smith.", "No rotation was found that makes it noticeably easier."]
  })
}

test "a glued cam that jams gets the same advice, and no word about glue" with scenarios {
  design = two_speeds + cam_lines("cat", "snail 20 35\nflipped\nglued", grams: 40)
  with_tool(() => {
    expect run_design(design) == whole_report("glued-cam-jams", exit_code: 1)
    expect advice_with_glue(design + smith).is_empty()
  })
}

test "a `glued` line with a value, or a second one, is a mistake on its line" with scenarios {
  with_tool(() => {
    expect run_design("{two_speeds}{smith}glued 90") == refusal("line 8: write this like `glued`")
    expect run_design("{two_speeds}{smith}glued\nrotation 30\nglued")
      == refusal("line 10: `glued` was already given on line 8")
  })
}

const gearings: List<List<(Int, Int)>> = [[], [(20, 20)], [(12, 24)], [(30, 15)], [(20, 30)]]

type Gearing = Int where 0 <= it < 5
type Lead = Int where 0 <= it <= 40
type Tied = Int where 1 <= it <= 3

// The lifts start close together, so there's usually something to suggest. The first `tied` cams
// move together.
test "no suggestion names a glued cam, or upsets the timing of its group" (
  drawn: [(Gearing, Lead, Grams, Bool); 4],
  tied: Tied,
) with scenarios {
  set_time_limit(120s)
  corners = model.corners("0:20 50:28 80:28 160:20")
  figures: List<Figure> = drawn.map(((gearing, rotation, grams, _)) => {
    Figure { corners, teeth: gearings[gearing], rotation, grams: F64(grams) }
  })

  toy = Toy { figures, friction: 0.2 }
  members = List.filled_by(tied, i => i)
  var design = "speeds 30\n{toy.file()}", glued = List<Text>()
  if tied > 1 {
    design.add("together {members.map(i => "c{i}").join(" ")}\n")
  }

  for i, (_, _, _, is_glued) in drawn {
    if is_glued { glued.push("c{i}") }
  }

  for name in glued {
    design = design.replace("cam {name}\n", "cam {name}\nglued\n")
  }

  with_tool(() => {
    advice = advice_with_glue(design)
    expect (advice[1] == "Left as glued: {glued.join(", ")}.") == (1 <= glued.size < 4)
    expect advice[2..].all(line => not glued.any(name => line.contains(name)))
    for offer in offers_in(advice.join("\n")) { expect_model_agrees(offer, toy, [members], 30) }
  })
}

// In the first, c0 at 111 takes 5.76 N. In the second, c0 at 356 gains nothing.
test "advice for three snails still helps if a cam is glued a degree out" with scenarios {
  (cams, speed, now) = each(
    ([("snail 20 28 3", 200), ("snail 20 28 3", 50), ("snail 20 35", 200)], 60, 3.96),
    ([("snail 20 35", 100), ("snail 20 35", 100), ("snail 20 30 2", 50)], 90, 4.48),
  )
  design = "friction 0.3\n{numbered_cams(cams, spacing: 60)}"
  with_tool(() => {
    stdout = run_design(design).stdout
    expect stdout.contains("At {speed} turns a minute, the hardest effort is {now} N")
    for offer in offers_in(stdout) {
      followed = offer.followed("speeds {speed}\n{design}")
      expect effort_of(followed) == offer.effort
      for each in offer.instructions {
        for slip in [-1, 1] {
          glued = rotated(followed, each.cam, each.rotation + slip)
          expect effort_of(glued) <= (now + offer.effort) / 2.0
        }
      }
    }
  })
}

// In turn, these are helped by c1 at 105, 150 and 10. The first would take 3.68 N with c0 at 105,
// but that has no margin, since it takes 3.90 N at 104.
test "a rotation that helps isn't missed" with scenarios {
  cases: List<(List<(Str, Int)>, Str, F64)> = [
    ([("snail 20 28 3", 200), ("snail 20 28 3", 50), ("snail 20 35", 200)], "", 3.75),
    (
      [("snail 20 35\non slow\nflipped", 300), ("snail 20 30 2", 200)],
      "gear crank 12 drives slow 24",
      2.60,
    ),
    (
      [("snail 20 28 3\non slow\nflipped", 300), ("snail 20 30 2", 100)],
      "gear crank 12 drives slow 48",
      3.03,
    ),
  ]
  (cams, gear, best) = each(cases)
  design = "friction 0.3\n{numbered_cams(cams, spacing: 60)}{gear}"
  with_tool(() => {
    expect offers_in(run_design(design).stdout) is [first, ..] and first.effort <= best * 1.05
  })
}

test "the best shift by whole turns of a glued partner is found" with scenarios {
  design = """
    friction 0.3
    speeds 60
    gear crank 12 drives slow 48
    cam bird
      snail 20 28 3
      weight 150
      guide-spacing 60
      glued
    cam mill
      on slow
      flipped
      snail 20 28 3
      weight 200
      guide-spacing 60
      glued
    cam cat
      on slow
      flipped
      outline 0:20 60:28 80:28 80:20
      weight 400
      guide-spacing 60
      rotation 265
    together bird cat
    """
  with_tool(() => {
    expect run_design(design) == whole_report("best-shift-of-partner", exit_code: 0)
  })
}

test "the only move that a glued partner leaves is found" with scenarios {
  design = """
    friction 0.3
    speeds 90
    gear crank 12 drives slow 24
    cam bird
      snail 20 28
      weight 100
      guide-spacing 60
      glued
    cam mill
      on slow
      flipped
      snail 20 32
      weight 200
      guide-spacing 60
      glued
    cam cat
      on slow
      flipped
      snail 20 35
      weight 150
      guide-spacing 60
      rotation 0
    together bird cat
    """
  with_tool(() => {
    expect run_design(design) == whole_report("only-shift-of-partner", exit_code: 0)
  })
}

test "no rotation is offered if none has a margin" with scenarios {
  design = """
    friction 0.3
    speeds 90
    gear crank 12 drives slow 24
    cam bird
      snail 20 26 3
      weight 150
      guide-spacing 60
      glued
    cam cat
      on slow
      flipped
      snail 20 30 2
      weight 300
      guide-spacing 60
      rotation 271
    """
  with_tool(() => {
    expect run_design(design) == whole_report("no-margin", exit_code: 0)
  })
}
