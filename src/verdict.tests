import ./model
import ./samples { cam_lines, design_of }
import ./toys
import ./trial { Peak }
import ./view { first_turn }

fn recommended(text: Str) -> Speed? {
  judge(Rig(design_of("friction 0.3\n{text}")), first_turn).recommended
}

// This rod rises at 4/3 mm a second for each turn a minute, so it overshoots by 1 mm at 105.
const flick = "outline 0:30 90:30 180:50 180:30"

expect recommended(cam_lines("a", "eccentric 25 5")) == 120
expect recommended("speeds 60 100 110\n{cam_lines("a", flick)}") == 100
expect recommended("speeds 60 100 110\nmax-jump 2\n{cam_lines("a", flick)}") == 110
expect recommended("speeds 110\n{cam_lines("a", flick)}") is none
expect recommended(cam_lines("a", "eccentric 25 5", grams: 5000)) is none

test "one rod that jams rules out every speed" {
  good = cam_lines("good", "eccentric 25 5")
  wall = cam_lines("bad", "outline 0:20 100:20 100.001:20.01")
  expect recommended(each(good + wall, wall + good, wall)) is none
}

test "guides that are too close together jam a cam that otherwise works" {
  cam = "cam a\noutline 0:20 60:30 200:30\nweight 20\n"
  expect recommended("speeds 15\n{cam}guide-spacing 60") == 15
  expect recommended("speeds 15\n{cam}guide-spacing 10") is none
}

test "a fast speed that works isn't recommended if a slower one doesn't" {
  sample = design_of("friction 0.3\n{cam_lines("a", "outline 0:20")}")
  runs = [(10, 1.0), (20, 9.0), (30, 1.0)].map(((speed, effort)) => Run {
    speed,
    rods: [],
    peak: Peak { effort, tick: 0, heaviest_cam: 0 },
    efforts: [],
    ticks: 720,
    hard_ticks: 0,
  })

  expect fastest_safe(runs, sample) == 10
}

test "a jump that's only over the limit between two steps still costs the speed" {
  dip = cam_lines("a", "outline 0:30 90.25:30 92.25:28.8 110:30")
  sample = design_of("friction 0\nspeeds 30 60\nmax-effort 100\n{dip}")
  expect judge(Rig(sample), first_turn).recommended == 30
}

test "the advice for any toy is what the model's motions call for" (seed: u64) {
  set_time_limit(120s)
  toy = toys.any_toy(seed)
  sample = design_of("speeds 20 50 110\nmax-effort 15\n{toy.file()}")
  var fastest: Speed? = none
  if not toy.figures.any(figure => toy.jams(figure)) {
    for speed in sample.speeds {
      motions = toy.figures.map(figure => toy.motion(figure, speed))
      hardest = model.felt(motions).max() else panic("a cycle has ticks")

      // The two work out a steady effort a little differently, so either may be right here.
      if hardest.is_near(15.0, 0.15) { return }
      if hardest > 15.0 or motions.any(motion => motion.jump > 1.0) { break }
      fastest = speed
    }
  }

  expect judge(Rig(sample), first_turn, patience: 1).recommended == fastest
}

// At 120 turns a minute, this rod is still 15 mm up as the bottom of the slope passes under it.
test "a nick at the top of a slope doesn't hide the jump over that slope" {
  nick = each("", "180:39.99", "180:38")
  expect recommended("speeds 15 120\n{cam_lines("a", "outline 0:20 180:40 {nick} 210:20")}") == 15
}

// The first turn has no jump, but the rod never comes to rest, and later ones toss it over 2 mm.
test "a jump that only comes after the first cycle still costs the speed" {
  rattle = cam_lines("a", "snail 20 28 8")
  idle = each("gear crank 10 drives idle 400", "")
  expect recommended("speeds 60 90\nbounce 0.6\n{rattle}{idle}") == 60
}

// At 120 turns a minute, the rod drops past this wood without touching it.
test "a little wood in the corner of a ledge costs no speed" {
  corner = each("340:20", "340:23 344:21 350:20")
  expect recommended(cam_lines("a", "outline 0:20 340:40 {corner}")) == 120
}

// These are one cam, marked from two places. Its fall is 55 degrees at the top, and 62 halfway
// down.
test "a slope that 0 degrees falls on doesn't become a ledge" {
  marks = each("0:20 170:40 340:40", "10:20 180:40 350:40")
  expect recommended("speeds 60 120\nmax-jump 10\n{cam_lines("a", "outline {marks}")}") == 60
}
