import ./model { Toy }
import ./samples { cam_lines, design_of }
import ./toys

const first_turn = Turns { first: 1, last: 1 }
const weight = 0.05 * 9.80665  // of a sample's rod, in newtons

fn peak_of(text: Str, speed: Speed = 15) -> Peak {
  run(design_of(text), speed, first_turn).peak else panic("every rod jams")
}

test "the efforts of several rods add up, and a longer handle eases them" {
  cams = cam_lines("a", "outline 0:20") + cam_lines("b", "outline 0:30")
  peak = peak_of("friction 0.3\nhandle 60\n{cams}")
  expect peak.effort.is_near(weight * 0.3 * (20.0 + 30.0) / 60.0, 1e-9)
  expect peak.heaviest_cam == 1
}

test "gearing down eases the handle, less what the teeth lose" {
  peak =
    peak_of("friction 0.3\ngear crank 10 drives slow 40\n{cam_lines("a", "outline 0:20\non slow")}")
  expect peak.effort.is_near(weight * 0.3 * 20.0 / 40.0 / 4.0 * (1.0 + 0.3 * pi * 0.125), 1e-9)
}

// Each cam lifts for 9 degrees of the crank, once in 7 turns or in 11. Both lift on turn 77 alone.
test "two lifts that only meet on the last turn are found" {
  gears = "gear crank 10 drives seven 70\ngear crank 10 drives eleven 110\n"
  a = cam_lines("a", "on seven\nflipped\noutline 0:20 340:20 341.3:20.2 341.3:20")
  b = cam_lines("b", "on eleven\nflipped\noutline 0:20 347.3:20 348.1:20.125 348.1:20")
  apart = peak_of("friction 0.1\n{gears}{a}").effort
  sample = design_of("friction 0.1\nmax-effort {apart * 1.3}\n{gears}{a}{b}")
  outcome = run(sample, 15, first_turn)
  expect (sample.cycle, outcome.ticks) == (77, 77 * 720)
  expect (outcome.peak?.tick else 0) / ticks_per_turn + 1 == 77
  expect 0 < outcome.hard_ticks < 30
}

test "rotating a cam ahead makes its lift come sooner" {
  lift = "outline 0:20 180:20 210:25 300:25"
  plain = peak_of("friction 0.3\n{cam_lines("a", lift)}")
  ahead = peak_of("friction 0.3\n{cam_lines("a", "{lift}\nrotation 50")}")
  expect plain.tick - ahead.tick == 100
  expect plain.effort.is_near(ahead.effort, 1e-6)
}

test "knocks make a fast turn harder" {
  text = "friction 0.3\n{cam_lines("a", "outline 0:20 180:20 240:30 300:30")}"
  expect peak_of(text, 120).effort > 2.0 * peak_of(text, 15).effort
}

test "a rod that jams is left out, and the others are still run" {
  stuck = cam_lines("a", "snail 20 30\nflipped")
  both = run(design_of("friction 0.3\n{stuck}{cam_lines("b", "snail 20 30")}"), 30, first_turn)
  expect both.rods.map(rod => rod.cam) == [1]
  expect run(design_of("friction 0.3\n{stuck}"), 30, first_turn).peak is none
}

test "a trace covers just the turns that are shown" {
  cam = cam_lines("a", "on slow\nflipped\nsnail 20 60")
  sample = design_of("friction 0.1\ngear crank 10 drives slow 40\n{cam}")
  heights = run(sample, 30, Turns { first: 2, last: 3 }).rods[0].heights
  expect heights.size == trace_columns
  expect heights[0].low.is_near(30.0, 0.02) and heights[trace_columns - 1].high.is_near(50.0, 0.02)
}

type Teeth = Int where 1 <= it <= 9

test "a cam is at its own rotation when the cycle starts, and when it ends" (
  driver: Teeth,
  driven: Teeth,
  run_up: Teeth,
) {
  cam = cam_lines("a", "on next\nsnail 20 30\nrotation 40")
  sample = design_of("friction 0.1\ngear crank {driver} drives next {driven}\n{cam}")
  var phase = Phase(sample.cams[0], 100, run_up)
  for _ in 0..run_up * 100 { phase.step() }
  expect phase.degrees() == 40.0
  for _ in 0..sample.cycle * 100 { phase.step() }
  expect phase.degrees() == 40.0
}

test "a cycle with too many steps to count has no total" {
  cam = cam_lines("a", "snail 20 30")
  expect total_steps(design_of("friction 0.1\nspeeds 60\n{cam}")) == 720
  expect total_steps(design_of("friction 0.1\ngear crank 1 drives b {1 << 60}\n{cam}")) is none
}

// Compares a run with the model's, at each tick of one turn.
fn expect_as_modeled(toy: Toy, speed: Speed, turn: Int = 1) {
  sample = design_of(toy.file())
  outcome = run(sample, speed, Turns { first: turn, last: turn })
  free = List.filled_by(toy.figures.size, i => i).filter(i => not toy.jams(toy.figures[i]))
  expect (sample.cycle, outcome.rods.map(rod => rod.cam)) == (toy.cycle(), free)

  motions = free.map(i => toy.motion(toy.figures[i], speed))
  start = (turn - 1) * 720
  for i, rod in outcome.rods {
    expect rod.heights.size == 720
    for tick, span in rod.heights {
      expect span.low - 1e-6 <= motions[i].heights[start + tick] <= span.high + 1e-6
    }
  }
}

type Pace = Int where 10 <= it <= 200

test "a run of any toy agrees with the model" (seed: u64, speed: Pace, turn: u8) {
  set_time_limit(120s)
  toy = toys.any_toy(seed)
  expect_as_modeled(toy, speed, 1 + Int(turn) % toy.cycle())
}
