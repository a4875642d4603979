import ./model { Figure, Toy }
import ./samples { cam_lines, design_of }
import ./toys { Shod }
import ./view { first_turn }

const weight = 0.05 * 9.80665  // of a sample's rod, in newtons

fn peak_of(text: Str, speed: Speed = 15) -> Peak {
  run(Rig(design_of(text)), speed, first_turn).peak else panic("every rod jams")
}

test "the efforts of several rods add up, and a longer handle eases them" {
  cams = cam_lines("a", "outline 0:20") + cam_lines("b", "outline 0:30")
  peak = peak_of("friction 0.3\nhandle 60\n{cams}")
  expect peak.effort.is_near(weight * 0.3 * (20.0 + 30.0) / 60.0, 1e-9)
  expect peak.heaviest_cam == 1
}

test "gearing down eases the handle, less what the teeth lose" {
  peak =
    peak_of("friction 0.3\ngear crank 10 drives slow 40\n{cam_lines("a", "outline 0:20\non slow")}")
  expect peak.effort.is_near(weight * 0.3 * 20.0 / 40.0 / 4.0 * (1.0 + 0.3 * pi * 0.125), 1e-9)
}

// Each cam lifts for 9 degrees of the crank, once in 7 turns or in 11. Both lift on turn 77 alone.
test "two lifts that only meet on the last turn are found" {
  gears = "gear crank 10 drives seven 70\ngear crank 10 drives eleven 110\n"
  a = cam_lines("a", "on seven\nflipped\noutline 0:20 340:20 341.3:20.2 341.3:20")
  b = cam_lines("b", "on eleven\nflipped\noutline 0:20 347.3:20 348.1:20.125 348.1:20")
  apart = peak_of("friction 0.1\n{gears}{a}").effort
  sample = design_of("friction 0.1\nmax-effort {apart * 1.3}\n{gears}{a}{b}")
  outcome = run(Rig(sample), 15, first_turn)
  expect (sample.cycle, outcome.ticks) == (77, 77 * 720)
  expect (outcome.peak?.tick else 0) / ticks_per_turn + 1 == 77
  expect 0 < outcome.hard_ticks < 30
}

test "rotating a cam ahead makes its lift come sooner" {
  lift = "outline 0:20 180:20 210:25 300:25"
  plain = peak_of("friction 0.3\n{cam_lines("a", lift)}")
  ahead = peak_of("friction 0.3\n{cam_lines("a", "{lift}\nrotation 50")}")
  expect plain.tick - ahead.tick == 100
  expect plain.effort.is_near(ahead.effort, 1e-6)
}

test "knocks make a fast turn harder" {
  text = "friction 0.3\n{cam_lines("a", "outline 0:20 180:20 240:30 300:30")}"
  expect peak_of(text, 120).effort > 2.0 * peak_of(text, 15).effort
}

test "a rod that jams is left out, and the others are still run" {
  stuck = cam_lines("a", "snail 20 30\nflipped")
  both = run(Rig(design_of("friction 0.3\n{stuck}{cam_lines("b", "snail 20 30")}")), 30, first_turn)
  expect both.rods.map(rod => rod.cam) == [1]
  expect run(Rig(design_of("friction 0.3\n{stuck}")), 30, first_turn).peak is none
}

test "a trace covers just the turns that are shown" {
  cam = cam_lines("a", "on slow\nflipped\nsnail 20 60")
  sample = design_of("friction 0.1\ngear crank 10 drives slow 40\n{cam}")
  heights = run(Rig(sample), 30, Turns { first: 2, last: 3 }).rods[0].heights
  expect heights.size == trace_columns
  expect heights[0].low.is_near(30.0, 0.02) and heights[trace_columns - 1].high.is_near(50.0, 0.02)
}

type Teeth = Int where 1 <= it <= 9

test "a cam is at its own rotation when the cycle starts, and when it ends" (
  driver: Teeth,
  driven: Teeth,
  run_up: Teeth,
) {
  cam = cam_lines("a", "on next\nsnail 20 30\nrotation 40")
  sample = design_of("friction 0.1\ngear crank {driver} drives next {driven}\n{cam}")
  var phase = Phase(sample.cams[0], 100, run_up)
  for _ in 0..run_up * 100 { phase.step() }
  expect phase.degrees() == 40.0
  for _ in 0..sample.cycle * 100 { phase.step() }
  expect phase.degrees() == 40.0
}

test "a cycle with too many steps to count has no total" {
  cam = cam_lines("a", "snail 20 30")
  expect total_steps(design_of("friction 0.1\nspeeds 60\n{cam}")) == 720
  expect total_steps(design_of("friction 0.1\ngear crank 1 drives b {1 << 60}\n{cam}")) is none
}

// Compares a run with the model's, at each tick of one turn. A rod that keeps bouncing magnifies
// rounding, so the two can't be compared for many cycles.
fn expect_as_modeled(toy: Toy, speed: Speed, turn: Int = 1, patience: Int = 1) {
  sample = design_of(toy.file())
  outcome = run(Rig(sample), speed, Turns { first: turn, last: turn }, patience)
  free = List.filled_by(toy.figures.size, i => i).filter(i => not toy.jams(toy.figures[i]))
  expect (sample.cycle, outcome.rods.map(rod => rod.cam)) == (toy.cycle(), free)

  cycles = outcome.ticks / (720 * toy.cycle())
  expect 1 <= cycles <= patience
  motions = free.map(i => toy.motion(toy.figures[i], speed, cycles))
  start = (turn - 1) * 720
  for i, rod in outcome.rods {
    expect rod.worst_jump.height.is_near(motions[i].jump, 1e-6)
    expect rod.highest_bounce.is_near(motions[i].bounce, 1e-6)
    expect rod.heights.size == 720
    for tick, span in rod.heights {
      expect span.low - 1e-6 <= motions[i].heights[start + tick] <= span.high + 1e-6
    }
  }

  if free.is_empty() { return }

  // A climb's steady effort is taken at the middle of each step. Where a rod all but binds, it
  // soars within the first one, and the middle can miss about 6% of that step and its knock
  // together.
  damp = Toy { ..toy, friction: toy.friction * 1.25 }
  felt = model.felt(motions)
  hardest = felt.max() else panic("a cycle has ticks")
  tolerance = 1e-9 + hardest * if free.any(i => damp.jams(toy.figures[i])) { 0.07 } else { 1e-4 }
  expect outcome.efforts.size == 720
  for tick, span in outcome.efforts { expect span.high.is_near(felt[start + tick], tolerance) }

  peak = outcome.peak else panic("a rod is free")
  expect peak.effort.is_near(hardest, tolerance)
    and felt[peak.tick].is_near(hardest, 2.0 * tolerance)
  expect felt.count(effort => effort > sample.max_effort + tolerance) <= outcome.hard_ticks
  expect felt.count(effort => effort > sample.max_effort - tolerance) >= outcome.hard_ticks
}

// In order: a knock, a jump, a bounce, the gears' loss, a flight within a step, and a near jam.
test "the toys that were furthest from the model agree with it" {
  (seed, speed) = each((2118, 120), (703, 120), (124, 200), (195, 15), (2300, 15), (3195, 15))
  toy = toys.any_toy(u64(seed))
  expect_as_modeled(toy, speed, each(1..=toy.cycle()))
}

fn toy_with(outline: Str, friction: F64 = 0.3) -> Toy {
  Toy { figures: [Figure { corners: model.corners(outline) }], friction }
}

// How far past the start of a tick some corners come, in degrees.
const shifts = [0.0, 0.001, 0.13, 0.25, 0.499]

test "a knock is the size that it is on paper, wherever it falls in a tick" {
  (shift, speed) = (each(shifts), each(15, 60, 120))
  toy = toy_with("0:20 {90.0 + shift}:20 {180.0 + shift}:40 270:40", friction: 0.0)
  outcome = run(Rig(design_of(toy.file())), speed, first_turn)

  // The rod's 50 grams are brought up to the climb's speed, which the hand feels over 5 degrees.
  (advantage, degrees_per_second) = (20.0 / (pi / 2.0) / 40.0, 6.0 * F64(speed))
  knock = 0.05 * (0.020 * degrees_per_second / 90.0) * advantage / (5.0 / degrees_per_second)

  // The average that has the knock at its start begins with the tick, `shift` before the climb.
  climb = weight * advantage * (5.0 - shift) / 5.0
  expect outcome.efforts[189].high.is_near(knock + climb, 1e-9)
}

test "a landing is as hard wherever it falls in a tick" {
  shift = each(shifts)
  toy = toy_with("0:40 {90.0 + shift}:40 {90.0 + shift}:20 200:20")

  // It falls 20 mm in 23 degrees, and keeps 0.3 of its speed. Friction passes on 0.3 of the blow.
  blow = 0.05 * 1.3 * (2.0 * 9.80665 * 0.020).sqrt()
  at_115_degrees = run(Rig(design_of(toy.file())), 60, first_turn).efforts[230].high
  expect at_115_degrees.is_near(blow * 0.3 * 20.0 / 40.0 / (5.0 / 360.0), 1e-9)
}

// Worked out at the end of its step, this knock gave from 14.6 N to 18.3 N, and not about 19.
test "a knock at the bottom of a climb that all but jams isn't understated" {
  shift = each(shifts)
  toy = toy_with("0:20 {90.0 + shift}:20 {125.0 + shift}:30 200:30")
  expect_as_modeled(toy, 60)
}

type Pace = Int where 10 <= it <= 200

test "a run of any toy agrees with the model" (seed: u64, speed: Pace, turn: u8) {
  set_time_limit(120s)
  toy = toys.any_toy(seed)
  expect_as_modeled(toy, speed, 1 + Int(turn) % toy.cycle())
}

// The rod is highest above this dip at its very bottom, which is seldom at the end of a step.
test "a jump is as high as it is on paper, wherever it falls in a tick" {
  shift = each(shifts)
  toy = toy_with("0:30 {90.0 + shift}:30 {92.0 + shift}:28.8 110:30", friction: 0.0)
  jump = run(Rig(design_of(toy.file())), 60, first_turn).rods[0].worst_jump
  expect jump.height.is_near(1.2 - 0.5 * 9806.65 * (2.0 / 360.0).powi(2), 1e-9)
  expect jump.left_at.is_near(90.0 + shift, 1e-9)
}

type FallTenths = Int where 0 <= it <= 30
type PieceDegrees = Int where 1 <= it <= 3
type FastPace = Int where 90 <= it <= 200

// The wood is never deeper than the ledge above it, and has passed before the rod has fallen 2 mm.
test "wood in a ledge's corner that the rod drops past changes no jump, movement or effort" (
  pieces: [(PieceDegrees, FallTenths); 3],
  speed: FastPace,
) {
  var angle = 300, tenths = 200 + pieces.sum(piece => piece.1)
  var corner = "{angle}:{F64(tenths) / 10.0}"
  for (degrees, fall) in pieces {
    (angle, tenths) = (angle + degrees, tenths - fall)
    corner.add(" {angle}:{F64(tenths) / 10.0}")
  }

  square = run(Rig(design_of(toy_with("0:20 300:40 300:20").file())), speed, first_turn)
  rounded = run(Rig(design_of(toy_with("0:20 300:40 {corner}").file())), speed, first_turn)
  expect rounded.rods[0].worst_jump.height.is_near(square.rods[0].worst_jump.height, 1e-9)
  for tick in 0..720 {
    expect rounded.rods[0].heights[tick].high.is_near(square.rods[0].heights[tick].high, 1e-9)
    expect rounded.efforts[tick].high.is_near(square.efforts[tick].high, 1e-9)
  }
}

type FallDegrees = Int where 10 <= it <= 30

// The fall is a ledge if it takes 16 degrees or less, and gets steeper on its way down.
test "a jump is as high wherever a cam's marks start" (
  span: FallDegrees,
  start: FallDegrees,
  is_flipped: Bool,
) {
  corners = [(0, 40), (span, 20), (span + 10, 20), (250, 40)]
  jumps = [0, start - 9].map(zero => {
    marks = corners.map(((angle, radius)) => {
      mark = if is_flipped { zero - angle } else { angle - zero }
      model.Corner { angle: F64(mark.floor_mod(360)), radius: F64(radius) }
    })

    figure = Figure { corners: marks.sorted_by(mark => mark.angle), is_flipped }
    toy = Toy { figures: [figure], friction: 0.3, bounce: 0.0 }
    run(Rig(design_of(toy.file())), 120, first_turn).rods[0].worst_jump.height
  })

  expect jumps[0].is_near(jumps[1], 1e-9)
}

// This slope falls at 100 mm a second, so the rod lands on it at 100, and rebounds at just 30.
test "a rebound that's just fast enough to bounce does so wherever it falls in a tick" {
  shift = each(shifts)
  toy = toy_with("0:25 {60.0 + shift}:25 {120.0 + shift}:15")
  bounce = run(Rig(design_of(toy.file())), 100, first_turn).rods[0].highest_bounce
  expect bounce.is_near(30.0 * 30.0 / (2.0 * 9806.65), 1e-9)
}

test "a rod that keeps bouncing is followed into later cycles, and agrees with the model" {
  snail = List.filled_by(4, ledge => "{ledge * 90}:20 {ledge * 90 + 90}:32").join(" ")
  toy = Toy { ..toy_with(snail), bounce: 0.6 }
  outcome = run(Rig(design_of(toy.file())), 110, first_turn, patience: 3)
  expect (outcome.ticks, outcome.restless) == (3 * 720, [0])
  expect_as_modeled(toy, 110, patience: 3)
}

test "rods that come to rest on their cams need just one cycle" {
  hammer = cam_lines("a", "snail 20 35\nrotation {each(0, 3, 30, 359)}")
  outcome =
    run(Rig(design_of("friction 0.3\n{hammer}{cam_lines("b", "eccentric 25 8")}")), 90, first_turn)
  expect (outcome.ticks, outcome.restless) == (720, [])
}

type Ledges = Int where 3 <= it <= 12
type Tenths = Int where 3 <= it <= 8
type BriskPace = Int where 60 <= it <= 200

// A gear that drives nothing makes the cycle 20 turns long, and changes nothing that a rod feels.
test "cranking for longer finds no higher jump or bounce, and no harder effort" (
  ledges: [Ledges; 2],
  bounce: Tenths,
  speed: BriskPace,
) {
  set_time_limit(120s)
  cams = cam_lines("a", "snail 25 30 {ledges[0]}") + cam_lines("b", "snail 30 34 {ledges[1]}")
  [short, long] = ["", "gear crank 10 drives idle 200"].map(idle => {
    run(Rig(design_of("friction 0.2\nbounce 0.{bounce}\n{cams}{idle}")), speed, first_turn)
  }) else {
    panic("there are two runs")
  }

  expect short.rods.size == 2 and short.peak?.effort == long.peak?.effort
  for i, rod in short.rods {
    expect rod.worst_jump.height == long.rods[i].worst_jump.height
    expect rod.highest_bounce == long.rods[i].highest_bounce
  }
}

// The model's landings wait for the end of a step, so it's the less exact of the two. A toy that
// keeps bouncing magnifies that, which is why these aren't generated.
test "a run of a rod with a foot agrees with the model" {
  set_time_limit(120s)
  seed = each(0..30)
  var toy = toys.any_toy(u64(seed))
  first = toy.figures[0]
  (shoe, speed) = (toys.any_shoe(u64(seed)), [20, 45, 60, 90, 120, 200][seed % 6])
  toy.figures = [Figure { ..first, teeth: [], is_flipped: not first.marks_count_up() }]
  shod = Shod(toy, shoe)
  outcome = run(Rig(shod.design), speed, first_turn, patience: 1)
  motion = shod.pair.motion(shod.toy, speed, per_degree: 100)

  rod = outcome.rods[0]
  expect rod.worst_jump.height.is_near(motion.jump, 0.02)
  expect rod.highest_bounce.is_near(motion.bounce, 0.02)
  for tick, span in rod.heights {
    expect span.low - 0.02 <= motion.heights[tick] <= span.high + 0.02
  }

  // A knock may fall on either side of a tick's end, so the efforts are compared on average.
  felt = model.felt([motion])
  hardest = felt.max() else panic("a cycle has ticks")
  expect (outcome.peak?.effort else 0.0).is_near(hardest, 0.005 * hardest)
  errors = List.filled_by(720, tick => (outcome.efforts[tick].high - felt[tick]).abs())
  expect errors.sum() / 720.0 < 0.001 * hardest
}

// The climbs start inside a tick, since even a tiny foot meets them a little early.
test "a tiny foot moves as a point does, on a geared cam too" {
  var toy = toy_with("0:20 30.1:20 130:38 150:38 150:20 200.1:20 260:30 300:30")
  toy.figures[0].teeth = each([], [(12, 24), (20, 20)], [(30, 15), (20, 20)])
  speed = each(30, 120)
  outcome = run(
    Rig(design_of("{toy.file()}foot {each("flat", "round")} 0.01")),
    speed,
    first_turn,
    patience: 1,
  )
  motion = toy.motion(toy.figures[0], speed)
  expect outcome.rods[0].worst_jump.height.is_near(motion.jump, 0.02)
  expect outcome.rods[0].highest_bounce.is_near(motion.bounce, 0.02)
  hardest = model.felt([motion]).max() else panic("a cycle has ticks")
  expect (outcome.peak?.effort else 0.0).is_near(hardest, 0.02 * hardest)
}

test "a foot that comes to rest on its cam needs just one cycle" {
  cam = cam_lines(
    "a",
    "{each("snail 20 35", "eccentric 25 8")}\nfoot {each("flat 20", "roller 8")}",
  )
  outcome = run(Rig(design_of("friction 0.3\n{cam}")), each(15, 90), first_turn)
  expect (outcome.ticks, outcome.restless) == (720, [])
}
