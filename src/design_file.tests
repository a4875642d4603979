const rod = "weight 40\nguide-spacing 50\n"
const bird = "cam bird\nsnail 20 35\nweight 40\nguide-spacing 50\n"

fn complaint(text: Str) -> Text {
  _ = parse(text) catch mistake { return "{mistake.line else 0}: {mistake.message}" }
  "accepted"
}

test "every kind of line is read" {
  read = parse("""
    friction 0.25  # waxed beech
    bounce 0.1
    speeds 60 20 60
    handle 30
    max-effort 3
    max-jump 0.5
    gear crank 12 drives slow 36
    gear slow 15 drives slower 20

    cam bird
      on slow
      outline 0:20 90:22.5
      outline 180:30
      flipped
      rotation -90
      weight 40
      guide-spacing 50
      guide-height 45
    cam cat
      eccentric 25 8
      weight 10
      guide-spacing 30
    together bird cat
    """)
  expect (read.friction, read.bounce, read.speeds, read.cycle) == (0.25, 0.1, [20, 60], 12)
  expect (read.handle_length, read.max_effort, read.max_jump) == (30.0, 3.0, 0.5)
  [first, second] = read.cams else { panic("expected two cams") }
  expect (first.shaft.name, first.rotation, first.is_reversed()) == ("slow", 270, false)
  expect first.outline.stretches[1].start == Point { angle: 90.0, radius: 22.5 }
  expect first.rod == Rod { grams: 40.0, guide_spacing: 50.0, guide_height: 45.0 }
  expect (second.shaft.name, second.rod.guide_height, second.group) == ("crank", 43.0, first.group)
}

test "`together` lines that share a cam make one group" {
  cams = ["a", "b", "c", "d", "e"].map(name => "cam {name}\nsnail 20 30\n{rod}").join("")
  read = parse("friction 0.3\n{cams}together a b\ntogether d c\ntogether c b")
  expect read.cams.map(cam => cam.group) == [3, 3, 3, 3, 4]
}

test "a file from Windows is read" {
  expect complaint("\u{feff}friction 0.3\n{bird}".replace("\n", "\r\n")) == "accepted"
}

test "mistakes about the whole design" {
  expect complaint("") == "0: there are no cams; begin one with a line like `cam bird`"
  expect complaint(bird) == "0: the wood's friction is missing; add a line like `friction 0.3`"
  expect complaint("friction nan\n{bird}") == "1: `nan` should be a number from 0 to 2"
  expect complaint("friction 0\nfriction 1\n{bird}") == "2: `friction` was already given on line 1"
  expect complaint("speeds 0\n{bird}") == "1: `0` should be a whole number from 1 to 1000"
  expect complaint("fiction 0.3").starts_with("1: `fiction` isn't one of: friction, bounce,")
  expect complaint("weight 3") == "1: `weight` belongs below a `cam` line"
  expect complaint("{bird}friction 0.3")
    == "5: `friction` is for the whole design, so put it above the first cam"
  expect complaint("{bird}{bird}") == "5: there's already a cam named `bird`"
  expect complaint("{bird}together bird cat") == "5: there's no cam named `cat`"
}

test "mistakes about gears" {
  expect complaint("gear crank 12") == "1: write this like `gear crank 12 drives slow 36`"
  expect complaint("gear a 1 drives b 2") == "1: `a` isn't one of the shafts: crank"
  expect complaint("gear crank 1 drives crank 2") == "1: the shaft `crank` is already being turned"
  expect complaint("gear crank 0 drives a 2") == "1: `0` should be a whole number of at least 1"
  expect complaint("gear crank 1 drives a 9999999999\ngear a 1 drives b 9999999999")
    == "2: this gear's ratio is too large to be counted"
  expect complaint("gear crank 1 drives a 9999999999\ngear crank 1 drives b 9999999998\n{bird}")
    == "0: these gears take too many turns to repeat for the cycle to be counted"
}

test "mistakes about a cam" {
  expect complaint("cam a\n{rod}") == "1: this cam needs a line like `outline 0:20 180:30`"
  expect complaint("cam a\nsnail 20 30") == "1: this cam needs a line like `weight 40`"
  expect complaint("cam a\noutline 90:20 45:30")
    == "2: `45:30` is out of order; list the angles from small to large"
  expect complaint("cam a\noutline 0:0")
    == "2: `0` should be a length in millimeters from 0.01 to 10000"
  expect complaint("cam a\neccentric 8 25") == "2: the hole would be outside the disc"
  expect complaint("cam a\nsnail 30 20") == "2: give the snail's smaller radius first"
  expect complaint("{bird}outline 0:20") == "5: this cam already has a shape, on line 2"
  expect complaint("{bird}guide-height 35")
    == "5: the cam reaches 35 mm, so it would hit this guide"
  expect complaint("{bird}on back") == "5: `back` isn't one of the shafts: crank"
  expect complaint("cam \u{1b}[2J") == "1: this name has a character that can't be printed"
}

test "the cycle counts a shaft with no cam, and one that only drives another" {
  expect parse("friction 0.3\ngear crank 10 drives idle 70\n{bird}").cycle == 7
  expect parse("friction 0.3\ngear crank 10 drives a 30\n{bird}on b\ngear a 30 drives b 10").cycle
    == 3
}

test "a ledge at an angle of -0 is still a ledge" {
  read = parse("friction 0.3\ncam a\noutline 0:30 -0:20\n{rod}")
  expect read.cams[0].outline.stretches[0].is_ledge()
}

test "a rod may have a foot" {
  (line, foot) = each(
    ("foot flat 30", Foot { kind: :flat, width: 30.0 }),
    ("foot round 0.01", Foot { kind: :round, width: 0.01 }),
    ("foot roller 10000", Foot { kind: :roller, width: 10_000.0 }),
  )
  expect parse("friction 0.3\n{bird}{line}").cams[0].rod.foot == foot
}

test "mistakes about a foot" {
  expect complaint("{bird}foot square 10")
    == "5: `square` isn't one of the feet: flat, round, roller"
  expect complaint("{bird}foot {each("", "flat", "6", "flat 6 mm")}")
    == "5: write this like `foot round 6`"
  width = each("0", "0.009", "10001", "nan", "wide")
  expect complaint("{bird}foot flat {width}")
    == "5: `{width}` should be a length in millimeters from 0.01 to 10000"
  expect complaint("{bird}foot flat 6\nfoot flat 6") == "6: `foot` was already given on line 5"
  expect complaint("foot flat 6\n{bird}") == "1: `foot` belongs below a `cam` line"
}

type Hundredths = Int where 1 <= it <= 4000

// The lengths are in hundredths of a millimeter, so that the sums here are exact.
test "a guide is above all that its foot reaches, and no higher than it has to be" (
  highest: Hundredths,
  half_width: Hundredths,
) {
  (kind, halves) = each(("", 0), ("flat", 0), ("round", 1), ("roller", 2))
  reach = highest + halves * half_width
  foot = if kind == "" { "" } else { "foot {kind} {F64(2 * half_width) / 100.0}\n" }
  cam = "cam a\noutline 0:0.01 90:{F64(highest) / 100.0}\n{rod}{foot}"
  usual = parse("friction 0.3\n{cam}").cams[0].rod.guide_height
  expect usual.is_near(F64(max(highest + 1000, reach + 100)) / 100.0, 1e-9)

  height = each(0.01, F64(reach) / 100.0, F64(reach + 1) / 100.0)
  text = "friction 0.3\n{cam.replace("cam a", "cam a\nguide-height {height}")}"
  if height > F64(reach) / 100.0 {
    expect parse(text).cams[0].rod.guide_height == height
  } else {
    culprit = if halves == 0 { "cam" } else { "foot" }
    expect complaint(text)
      == "3: the {culprit} reaches {F64(reach) / 100.0} mm, so it would hit this guide"
  }
}

// As floats, 20.2 and 10.1 add up to a hair under 30.3.
test "a guide that a foot only just touches is refused" {
  expect complaint("cam a\noutline 0:20.2\nguide-height 30.3\nfoot roller 10.1\n{rod}")
    == "3: the foot reaches 30.3 mm, so it would hit this guide"
}

test "a guide may be any amount above a cam, where there's no sum to round" {
  foot = each("", "foot flat 6")
  expect complaint("friction 0.3\n{bird}guide-height 35.0000000001\n{foot}") == "accepted"
}

test "`glued` marks just the cam above it, even in a group" {
  cams = "cam a\nglued  # on Monday\nsnail 20 30\n{rod}{bird}cam b\nsnail 20 30\n{rod}glued\n"
  read = parse("friction 0.3\n{cams}{each("", "together a bird")}")
  expect read.cams.map(cam => cam.is_glued) == [true, false, true]
}

test "mistakes about a word that stands alone" {
  word = each("glued", "flipped")
  expect complaint("{bird}{word} {each("90", "bird", word)}") == "5: write this like `{word}`"
  expect complaint("{bird}{word}\nrotation 30\n{word}") == "7: `{word}` was already given on line 5"
  expect complaint("{word}\n{bird}") == "1: `{word}` belongs below a `cam` line"
}
