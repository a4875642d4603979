import random
import ./design { Cam }
import ./samples { cam_lines, design_of }
import ./toys
import ./trial { Peak, Run }

const lift = "outline 0:20 40:28 80:28 200:20"

// A rod that's let down gently helps another's lift, so where it comes still matters. This one's
// doesn't.
const lift_and_drop = "outline 0:20 40:28 80:28 80:20"

fn offers_for(sample: Design) -> List<Suggestion> {
  suggestions(Rig(sample), verdict.judge(Rig(sample), first_turn))
}

fn lifts(names: [Str]) -> Text { names.map(name => cam_lines(name, lift)).join("") }

test "the first suggestion moves one cam, and the second does better with more" {
  sample = design_of("friction 0.2\nspeeds 30\n{lifts(["a", "b", "c"])}")
  [one, all] = offers_for(sample) else { panic("expected two suggestions") }
  expect one.retiming.advances.count(advance => advance != 0) == 1
  expect all.effort < one.effort
    and all.effort < 0.5 * verdict.judge(Rig(sample), first_turn).runs[0].hardest().effort
}

test "there's none if every cam is tied, the lifts are already apart, or a rod jams" {
  cams = each(
    "{lifts(["a", "b"])}together a b",
    cam_lines("a", lift_and_drop) + cam_lines("b", "{lift_and_drop}\nrotation 120"),
    lifts(["a", "b"]) + cam_lines("c", "snail 20 30\nflipped"),
  )
  expect offers_for(design_of("friction 0.2\nspeeds 30\n{cams}")).is_empty()
}

fn with_peaks(efforts: [F64]) -> Verdict {
  runs = efforts.map(effort => Run {
    speed: 30,
    rods: [],
    peak: Peak { effort, tick: 0, heaviest_cam: 0 },
    efforts: [],
    ticks: 720,
    hard_ticks: 0,
  })

  Verdict { jams: false, runs, recommended: none }
}

test "easing one speed doesn't make up for spoiling another" {
  sample = design_of("friction 0.2\n{lifts(["a"])}")
  retiming = timing.retime(sample, [0])
  before = with_peaks([4.0, 4.0])
  expect is_improvement(sample, before, Suggestion {
    retiming,
    outcome: with_peaks([2.0, 5.0]),
    effort: 2.0,
  })

  expect not is_improvement(sample, before, Suggestion {
    retiming,
    outcome: with_peaks([2.0, 5.1]),
    effort: 2.0,
  })
}

// For each suggestion, the names of the cams that it rotates.
fn moved_in(cams: Str) -> List<List<Text>> {
  sample = design_of("friction 0.2\nspeeds 30\n{cams}")
  offers_for(sample).map(offer => {
    var names = List<Text>()
    for i, cam in offer.retiming.design.cams {
      if cam.rotation != sample.cams[i].rotation { names.push(cam.name) }
    }

    names
  })
}

test "if the best move is of a cam that's glued, the best that's left is suggested" {
  (light, middle, heavy) =
    (cam_lines("a", lift, 40), cam_lines("b", lift, 60), cam_lines("c", lift, 120))
  expect moved_in("{light}{middle}{heavy}")[0] == ["c"]
  expect moved_in("{light}{middle}{heavy}glued") == [["b"], ["a", "b"]]
  expect moved_in("{light}{middle}glued\n{heavy}glued") == [["a"]]
  expect moved_in("{light}glued\n{middle}glued\n{heavy}glued").is_empty()
}

test "a glued cam holds a loose one that moves together with it on its shaft" {
  pair = "{lifts(["a", "b"])}glued\ntogether {each("a b", "b a")}\n"
  expect moved_in("{pair}{lifts(["c"])}") == [["c"]]
  expect moved_in("{pair}{lifts(["c"])}glued").is_empty()
}

// The crank turns twice for each turn of `slow`, so a turn later the pair does just what it did.
test "a loose cam may be shifted by whole turns of a faster partner that's glued" {
  slow = "{lift}\non slow\nflipped"
  cams = "gear crank 12 drives slow 24\n{cam_lines("other", "{slow}\nglued", 200)}"
    + "{cam_lines("fast", lift, 20)}glued\n{cam_lines("partner", slow, 200)}together fast partner"
  [offer] = offers_for(design_of("friction 0.2\nspeeds 30\n{cams}")) else {
    panic("expected one suggestion")
  }

  expect offer.retiming.design.cams.map(cam => cam.rotation) == [0, 0, 180]
}

// A toy with sharp knocks, whose cycle is up to 12 turns. Some cams are glued, or move together.
fn knocking_toy(seed: u64) -> Text {
  var rng = random.new(seed)
  (driver, driven) =
    toys.pick(edit rng, [(12, 12), (12, 24), (12, 48), (24, 12), (20, 30), (10, 120)])
  var text = "friction 0.3\nspeeds 45 {toys.pick(edit rng, [60, 90])}\n"
  text.add(
    "max-effort {toys.pick(edit rng, [2, 3, 5])}\ngear crank {driver} drives next {driven}\n"
  )
  count = 2 + rng.below(2)
  for index in 0..count {
    shape =
      toys.pick(edit rng, ["snail 20 35", "snail 20 30 2", "snail 20 28 3", lift_and_drop, lift])
    shaft = toys.pick(edit rng, ["", "on next\nflipped"])
    extra = toys.pick(edit rng, ["", "", "", "glued", "foot round 6"])
    rotation = toys.pick(edit rng, [0, 0, 3, 271])
    details = "{shape}\n{shaft}\n{extra}\nrotation {rotation}"
    text.add(cam_lines("c{index}", details, 50 + 50 * rng.below(5)))
  }

  if count == 3 and rng.below(2) == 0 { text.add("together c0 c1") }
  text
}

fn with_rotations(sample: Design, rotations: [Int]) -> Design {
  cams = List.filled_by(rotations.size, i => Cam {
    ..sample.cams[i],
    rotation: rotations[i].floor_mod(360),
  })

  Design { ..sample, cams }
}

// Every move of one cam or group that leaves the glued cams alone, as the rotation of each cam.
fn every_move(sample: Design) -> List<List<Int>> {
  var moves = List<List<Int>>()
  for _, members in sample.cams.group_by(cam => cam.group) {
    turns = members.map(cam => sample.turns_of(cam))
    var common = 0
    for count in turns { common = common.gcd(count) }
    for step in 0..360 by if turns.all(count => count == common) { 5 } else { 1 } {
      move = sample.cams.map(cam => {
        turned = if cam.group == members[0].group {
          step * sample.turns_of(cam) / common
        } else {
          0
        }

        (cam.rotation + turned) % 360
      })

      if members.all(cam => not cam.is_glued or step * sample.turns_of(cam) / common % 360 == 0) {
        moves.push(move)
      }
    }
  }

  moves
}

fn effort_of(sample: Design, rotations: [Int], speed: Speed) -> F64 {
  trial.run(Rig(with_rotations(sample, rotations)), speed, first_turn).peak?.effort
    else panic("it jams")
}

// Whether these rotations spoil no speed, and keep half of their gain with any one a degree out.
fn is_sound_move(sample: Design, before: Verdict, rotations: [Int]) -> Bool {
  run = before.main_run()
  now = run.peak?.effort else panic("it jams")
  gain = now - effort_of(sample, rotations, run.speed)
  for i, cam in sample.cams {
    if rotations[i] == cam.rotation { continue }
    for error in [-1, 1] {
      var glued = copy rotations
      glued[i] += error
      if now - effort_of(sample, glued, run.speed) < gain / 2.0 { return false }
    }
  }

  before.runs.all(old_run => {
    retested = trial.run(Rig(with_rotations(sample, rotations)), old_run.speed, first_turn)
    verdict.works(retested, sample) or not verdict.works(old_run, sample)
  })
}

// Compares the suggestions with a full run of every move.
fn expect_best_is_found(text: Str) {
  sample = design_of(text)
  before = verdict.judge(Rig(sample), first_turn)
  offers = suggestions(Rig(sample), before)
  offered = offers.map(offer => offer.retiming.design.cams.map(cam => Int(cam.rotation)))
  expect offered.all(rotations => is_sound_move(sample, before, rotations))

  (now, speed) = (before.main_run().hardest().effort, before.main_run().speed)
  moves = every_move(sample)
  ranked = parallel
    .map(moves, move => (effort_of(sample, move, speed), copy move))
    .sorted_by(move => move.0)
  (best, _) = ranked.first_where(((effort, move)) => {
    effort <= 0.9 * now and is_sound_move(sample, before, move)
  }) else return

  expect offers.size > 0 and moves.has(offered[0]) and offers[0].effort <= 1.05 * best
}

test "if a sound move saves 10%, the first suggestion is one that's within 5% of the best" (
  seed: u64,
) {
  set_time_limit(120s)
  expect_best_is_found(knocking_toy(seed))
}

test "the best move is found in a cycle of 12 turns" {
  set_time_limit(120s)
  cams = cam_lines("a", "snail 20 35\non slow\nflipped", 300) + cam_lines("b", "snail 20 30 2", 200)
  gears = "gear crank 12 drives slow 24\ngear crank 10 drives idle 120\n"
  expect_best_is_found("friction 0.3\nspeeds 45\n{gears}{cams}")
}

// The first rod never settles, so its hardest knock comes long after the first cycle.
test "the best move is found beside a rod that keeps bouncing" {
  set_time_limit(120s)
  cams = cam_lines("a", "snail 20 28 8\nglued") + cam_lines("b", "snail 20 35", 100)
  expect_best_is_found("friction 0.3\nbounce 0.6\nspeeds 90\n{cams}")
}

// This rod never settles, and by chance its knocks seem 11% easier at some other rotations.
test "a lone cam isn't rotated" {
  details = "outline 0:20 30:20 130:38 150:38 150:20\non fast\nflipped\nrotation 142"
  cam = cam_lines("a", details, grams: 100, spacing: 60)
  text = "friction 0.3\nspeeds 90\ngear crank 60 drives fast 12\n{cam}"
  expect offers_for(design_of(text)).is_empty()
}
