import ./samples { cam_lines, design_of }
import ./trial { Peak, Run }

const lift = "outline 0:20 40:28 80:28 200:20"

// A rod that's let down gently helps another's lift, so where it comes still matters. This one's
// doesn't.
const lift_and_drop = "outline 0:20 40:28 80:28 80:20"

fn offers_for(sample: Design) -> List<Suggestion> {
  suggestions(sample, verdict.judge(sample, first_turn))
}

fn lifts(names: [Str]) -> Text { names.map(name => cam_lines(name, lift)).join("") }

test "the first suggestion moves one cam, and the second does better with more" {
  sample = design_of("friction 0.2\nspeeds 30\n{lifts(["a", "b", "c"])}")
  [one, all] = offers_for(sample) else { panic("expected two suggestions") }
  expect one.retiming.advances.count(advance => advance != 0) == 1
  expect all.effort < one.effort
    and all.effort < 0.5 * hardest(verdict.judge(sample, first_turn), 0)
}

test "there's none if every cam is tied, the lifts are already apart, or a rod jams" {
  cams = each(
    "{lifts(["a", "b"])}together a b",
    cam_lines("a", lift_and_drop) + cam_lines("b", "{lift_and_drop}\nrotation 120"),
    lifts(["a", "b"]) + cam_lines("c", "snail 20 30\nflipped"),
  )
  expect offers_for(design_of("friction 0.2\nspeeds 30\n{cams}")).is_empty()
}

fn with_peaks(efforts: [F64]) -> Verdict {
  runs = efforts.map(effort => Run {
    speed: 30,
    rods: [],
    peak: Peak { effort, tick: 0, heaviest_cam: 0 },
    efforts: [],
    ticks: 720,
    hard_ticks: 0,
  })

  Verdict { jams: false, runs, recommended: none }
}

test "easing one speed doesn't make up for spoiling another" {
  sample = design_of("friction 0.2\n{lifts(["a"])}")
  retiming = timing.retime(sample, [0])
  before = with_peaks([4.0, 4.0])
  expect is_improvement(sample, before, Suggestion {
    retiming,
    outcome: with_peaks([2.0, 5.0]),
    effort: 2.0,
  })

  expect not is_improvement(sample, before, Suggestion {
    retiming,
    outcome: with_peaks([2.0, 5.1]),
    effort: 2.0,
  })
}

// For each suggestion, the names of the cams that it rotates.
fn moved_in(cams: Str) -> List<List<Text>> {
  sample = design_of("friction 0.2\nspeeds 30\n{cams}")
  offers_for(sample).map(offer => {
    var names = List<Text>()
    for i, cam in offer.retiming.design.cams {
      if cam.rotation != sample.cams[i].rotation { names.push(cam.name) }
    }

    names
  })
}

test "if the best move is of a cam that's glued, the best that's left is suggested" {
  (light, middle, heavy) =
    (cam_lines("a", lift, 40), cam_lines("b", lift, 60), cam_lines("c", lift, 120))
  expect moved_in("{light}{middle}{heavy}")[0] == ["c"]
  expect moved_in("{light}{middle}{heavy}glued") == [["b"], ["a", "b"]]
  expect moved_in("{light}{middle}glued\n{heavy}glued") == [["a"]]
  expect moved_in("{light}glued\n{middle}glued\n{heavy}glued").is_empty()
}

test "a glued cam holds a loose one that moves together with it on its shaft" {
  pair = "{lifts(["a", "b"])}glued\ntogether {each("a b", "b a")}\n"
  expect moved_in("{pair}{lifts(["c"])}") == [["c"]]
  expect moved_in("{pair}{lifts(["c"])}glued").is_empty()
}

// The crank turns twice for each turn of `slow`, so a turn later the pair does just what it did.
test "a loose cam may be shifted by whole turns of a faster partner that's glued" {
  slow = "{lift}\non slow\nflipped"
  cams = "gear crank 12 drives slow 24\n{cam_lines("other", "{slow}\nglued", 200)}"
    + "{cam_lines("fast", lift, 20)}glued\n{cam_lines("partner", slow, 200)}together fast partner"
  [offer] = offers_for(design_of("friction 0.2\nspeeds 30\n{cams}")) else {
    panic("expected one suggestion")
  }

  expect offer.retiming.design.cams.map(cam => cam.rotation) == [0, 0, 180]
}
