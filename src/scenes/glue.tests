// What a `glued` line changes in the report, and what it doesn't.
import server/scenarios { read_file }
import ../main { refusal, run_design, whole_report, with_tool }
import ../model { Figure, Toy }
import ../samples { Grams, cam_lines }
import ./advice { expect_model_agrees, offers_in }

// The lines of a report's section on spreading out the lifts, and the report without them.
fn split_at_advice(stdout: Str) -> (List<Text>, Text) {
  (before, some(rest)) = stdout.cut_text("Spreading out the lifts\n") else return ([], stdout)
  (advice, some(after)) = rest.cut_text("\n\n") else panic("nothing follows the advice")
  (advice.lines().map(line => copy line.trim_prefix("  ")), before + after)
}

// Returns the advice for a design, once it has checked that nothing else depends on the glue.
fn advice_with_glue(design: Str) -> List<Text> {
  loose = run_design(design.replace("glued", ""), "--picture loose.svg")
  glued = run_design(design, "--picture glued.svg")
  (advice, rest) = split_at_advice(glued.stdout)
  (loose_advice, loose_rest) = split_at_advice(loose.stdout)
  expect (glued.exit_code, glued.stderr, rest) == (loose.exit_code, "", loose_rest)
  expect advice.first() == loose_advice.first() and not loose.stdout.contains("glued")
  expect read_file("glued.svg") == (read_file("loose.svg") else panic("no picture"))
  advice
}

const two_speeds = "friction 0.3\nspeeds 30 60\n\n"
const smith = cam_lines("smith", "outline 0:20 150:34 170:34 320:20", grams: 120)
const dog = cam_lines("dog", "outline 0:20 190:32 200:32 340:20\nrotation 20", grams: 100)

test "whichever of two cams is glued, the other is rotated" with scenarios {
  (cams, glued, move) = each(
    ("{smith}glued\n{dog}", "smith", "dog to `rotation 200` (it's now 20)"),
    ("{smith}{dog}glued", "dog", "smith to `rotation 180` (it's now 0)"),
  )
  with_tool(() => {
    expect advice_with_glue(two_speeds + cams) == [
      "At 60 turns a minute, the hardest effort is 1.06 N, at 4° into turn 1.",
      "Left as glued: {glued}.",
      "Suggestion 1 brings that down to 0.79 N:",
      "  Set {move}.",
    ]
  })
}

test "if every cam is glued, one line says so" with scenarios {
  with_tool(() => {
    expect advice_with_glue("{two_speeds}{smith}glued\n{dog}glued") == [
      "At 60 turns a minute, the hardest effort is 1.06 N, at 4° into turn 1.",
      "Every cam is glued, so there's nothing to rotate.",
    ]
  })
}

test "glued cams are named in the file's order, and their loads still count" with scenarios {
  design = """
    friction 0.3
    speeds 30 60
    gear crank 12 drives slow 24

    cam mill
      on slow
      eccentric 30 9
      foot flat 30
      weight 150
      guide-spacing 50
      rotation 45
      glued

    cam hen
      outline 0:20 120:30 140:30 280:20
      foot round 6
      weight 90
      guide-spacing 50
      rotation 300

    cam cock
      glued
      eccentric 26 8
      weight 110
      guide-spacing 50
    """
  with_tool(() => {
    expect run_design(design) == whole_report("glued-mill-and-cock", exit_code: 0)
  })
}

test "glued cams are named even if no rotation is found" with scenarios {
  moth = cam_lines("moth", "eccentric 20 2", grams: 2)
  with_tool(() => {
    expect advice_with_glue("{two_speeds}{smith}glued\n{dog}glued\n{moth}") == [
      "At 60 turns a minute, the hardest effort is 1.07 N, at 4° into turn 1.",
      "Left as glued: smith, dog.",
      "No rotation was found that makes it noticeably easier.",
    ]
  })
}

test "a loose cam that a glued one holds isn't said to be glued" with scenarios {
  with_tool(() => {
    expect advice_with_glue("{two_speeds}{smith}glued\n{dog}together smith dog")[1..]
      == ["Left as glued: smith.", "No rotation was found that makes it noticeably easier."]
  })
}

test "the best shift by whole turns of a glued partner is found" with scenarios {
  design = """
    friction 0.3
    speeds 60
    gear crank 12 drives slow 48
    cam bird
      snail 20 28 3
      weight 150
      guide-spacing 60
      glued
    cam mill
      on slow
      flipped
      snail 20 28 3
      weight 200
      guide-spacing 60
      glued
    cam cat
      on slow
      flipped
      outline 0:20 60:28 80:28 80:20
      weight 400
      guide-spacing 60
      rotation 265
    together bird cat
    """
  with_tool(() => {
    expect run_design(design) == whole_report("best-shift-of-partner", exit_code: 0)
  })
}

test "the only move that a glued partner leaves is found" with scenarios {
  design = """
    friction 0.3
    speeds 90
    gear crank 12 drives slow 24
    cam bird
      snail 20 28
      weight 100
      guide-spacing 60
      glued
    cam mill
      on slow
      flipped
      snail 20 32
      weight 200
      guide-spacing 60
      glued
    cam cat
      on slow
      flipped
      snail 20 35
      weight 150
      guide-spacing 60
      rotation 0
    together bird cat
    """
  with_tool(() => {
    expect run_design(design) == whole_report("only-shift-of-partner", exit_code: 0)
  })
}

test "a glued cam that jams gets the same advice, and no word about glue" with scenarios {
  design = two_speeds + cam_lines("cat", "snail 20 35\nflipped\nglued", grams: 40)
  with_tool(() => {
    expect run_design(design) == whole_report("glued-cam-jams", exit_code: 1)
    expect advice_with_glue(design + smith).is_empty()
  })
}

test "a `glued` line with a value, or a second one, is a mistake on its line" with scenarios {
  with_tool(() => {
    expect run_design("{two_speeds}{smith}glued 90") == refusal("line 8: write this like `glued`")
    expect run_design("{two_speeds}{smith}glued\nrotation 30\nglued")
      == refusal("line 10: `glued` was already given on line 8")
  })
}

const gearings: List<List<(Int, Int)>> = [[], [(20, 20)], [(12, 24)], [(30, 15)], [(20, 30)]]

type Gearing = Int where 0 <= it < 5
type Lead = Int where 0 <= it <= 40
type Tied = Int where 1 <= it <= 3

// The lifts start close together, so there's usually something to suggest. The first `tied` cams
// move together.
test "no suggestion names a glued cam, or upsets the timing of its group" (
  drawn: [(Gearing, Lead, Grams, Bool); 4],
  tied: Tied,
) with scenarios {
  set_time_limit(120s)
  corners = model.corners("0:20 50:28 80:28 160:20")
  figures: List<Figure> = drawn.map(((gearing, rotation, grams, _)) => {
    Figure { corners, teeth: gearings[gearing], rotation, grams: F64(grams) }
  })

  toy = Toy { figures, friction: 0.2 }
  members = List.filled_by(tied, i => i)
  var design = "speeds 30\n{toy.file()}", glued = List<Text>()
  if tied > 1 {
    design.add("together {members.map(i => "c{i}").join(" ")}\n")
  }

  for i, (_, _, _, is_glued) in drawn {
    if is_glued { glued.push("c{i}") }
  }

  for name in glued {
    design = design.replace("cam {name}\n", "cam {name}\nglued\n")
  }

  with_tool(() => {
    advice = advice_with_glue(design)
    expect (advice[1] == "Left as glued: {glued.join(", ")}.") == (1 <= glued.size < 4)
    expect advice[2..].all(line => not glued.any(name => line.contains(name)))
    for offer in offers_in(advice.join("\n")) { expect_model_agrees(offer, toy, [members], 30) }
  })
}
