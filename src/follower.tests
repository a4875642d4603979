// These compare the steps with answers that can be worked out on paper.
import math { tau }
import ./samples { cam_lines, design_of }
import ./toys

data Sample {
  seconds: F64,
  height: F64,
  velocity: F64,
  surface: F64,
  torque: F64,
  jump: F64,
  rebound: F64,
}

fn follower_on(cam: Cam, sample: Design, speed: F64, angle: F64 = 0.0) -> Follower {
  Follower(cam, Course(Route(cam), cam.rod, sample.friction), sample, speed * tau / 60.0, angle)
}

// Turns one cam from 0 degrees, for two turns.
fn ride(settings: Str, shape: Str, speed: F64, steps_per_turn: Int = 3600) -> List<Sample> {
  sample = design_of("{settings}\n{cam_lines("a", shape)}")
  step = 60.0 / speed / F64(steps_per_turn)
  var follower = follower_on(sample.cams[0], sample, speed)
  var samples = List<Sample>()
  for count in 1..=2 * steps_per_turn {
    tally = follower.step(F64(count % steps_per_turn) * 360.0 / F64(steps_per_turn), step)
    samples.push(Sample {
      seconds: F64(count) * step,
      height: follower.height,
      velocity: follower.velocity,
      surface: follower.surface,
      torque: (tally.needed - tally.given_back) / step,
      jump: tally.jump.height,
      rebound: tally.rebound,
    })
  }

  samples
}

fn most(samples: [Sample], measure: fn(Sample) -> F64) -> F64 {
  samples.map(measure).max() else 0.0
}

const ledge = "outline 0:40 90:40 90:20 180:20"

test "a rod falls freely off a ledge" {
  falling = ride("friction 0.3", ledge, 60.0).filter(sample => 0.251 < sample.seconds < 0.31)
  for sample in falling {
    expect sample.height.is_near(40.0 - 0.5 * gravity * (sample.seconds - 0.25).powi(2), 1e-6)
    expect sample.torque == 0.0
  }
}

test "it bounces by the square of its bounce, and that isn't a jump" {
  samples = ride("friction 0.3\nbounce 0.5", ledge, 15.0, each(2000, 20_000))
  after_landing = samples.filter(sample => 1.07 < sample.seconds < 1.9)
  expect most(after_landing, sample => sample.height).is_near(25.0, 0.02)
  expect most(samples, sample => sample.rebound).is_near(5.0, 0.001)
  expect most(after_landing, sample => sample.jump) < 1e-6
  expect most(samples, sample => sample.jump) < 0.006  // The top of the climb tosses it 0.005 mm.
  expect after_landing.last()?.height == 20.0
}

test "a rod that's rising at a ledge overshoots by its speed squared over 2g" {
  samples = ride("friction 0.3", "outline 0:20 90:20 180:40 180:20", 120.0, each(720, 721, 3600))
  expect most(samples, sample => sample.jump).is_near(160.0 * 160.0 / (2.0 * gravity), 1e-9)
}

test "a jump over a ledge stops growing when the next climb passes the ledge's top" {
  shape = "outline 0:20 90:20 180:40 180:39.5 184:42"
  early = ride("friction 0", shape, 120.0, each(720, 1000)).filter(sample => sample.seconds < 0.254)
  time = 0.5 / 450.0  // The rod leaves at 160 mm a second, and the cam climbs after it at 450.
  expect most(early, sample => sample.jump)
    .is_near(160.0 * time - 0.5 * gravity * time * time, 1e-9)
}

// The jump over a slope that ends at 105 degrees. The rod leaves the level at 90, and is in the air
// for all of it.
fn jump_over(falls: Str) -> F64 {
  samples = ride("friction 0\nbounce 0", "outline 0:40 90:40 {falls} 200:20", 120.0, 733)
  most(samples.filter(sample => sample.seconds < 0.2), sample => sample.jump)
}

test "ledges excuse as much again of the slopes that come after them" {
  (falls, unexcused) = each(
    ("105:25", 15.0),
    ("90:39.99 105:25", 14.98),
    ("90:36 105:25", 7.0),
    ("91:36 105:25", 7.0),
    ("90:38 92:37 92:35 105:25", 7.0),
    ("90:36 92:37 105:25", 8.0),  // A climb fills part of the hollow, but leaves the allowance.
    ("105:25 105:21", 15.0),
  )
  expect jump_over(falls).is_near(unexcused - 0.5 * gravity * (15.0 / 720.0).powi(2), 1e-9)
}

// The rod lands 14 degrees past the ledge, and is still bouncing as the slope arrives.
test "a landing ends what's left of a ledge's allowance, even if it bounces" {
  shape = "outline 0:40 90:40 90:38 106:38 108:36.8 200:36.8"
  samples = ride("friction 0\nbounce 0.5", shape, 120.0).filter(sample => sample.seconds < 0.2)
  since_landing = 18.0 / 720.0 - (2.0 * 2.0 / gravity).sqrt()
  risen = fallen(0.0, 0.5 * (2.0 * gravity * 2.0).sqrt(), since_landing)
  at_the_bottom = samples.first_where(sample => sample.seconds > 0.1499) else panic("it's ridden")
  expect at_the_bottom.jump.is_near(risen + 1.2 - 0.5, 1e-9)
}

test "a rod leaves an eccentric when the cam falls away faster than gravity" {
  // The top of this disc falls away at 8 * (1 + 8 / 100) mm for each radian squared.
  critical = (gravity / 8.64).sqrt() * 60.0 / tau
  expect most(ride("friction 0.1", "eccentric 100 8", critical * 0.95), sample => sample.jump)
    < 0.01
  expect most(ride("friction 0.1", "eccentric 100 8", critical * 1.1), sample => sample.jump) > 0.1
}

test "with no friction, the work done on a climb is the weight times the lift" {
  climb = ride("friction 0", "snail 20 35", 10.0).last_items(3600)
  work = climb.sum(sample => sample.torque) * tau / 3600.0
  expect work.is_near(0.05 * gravity / 1000.0 * 15.0, 0.04)
}

test "a round cam needs only its friction times its radius" {
  for sample in ride("friction 0.3", "outline 0:20", 30.0) {
    expect sample.torque.is_near(0.05 * gravity / 1000.0 * 0.3 * 20.0, 1e-9)
  }
}

test "the guides' friction adds to a climb" {
  // In the middle of this step the radius is 30, the edge slopes at 12 degrees, and the tip is 20
  // below the guide.
  torque = ride("friction 0.3", "outline 0.05:20 180.05:40", 10.0)[900].torque
  tilt = (20.0 / (tau / 2.0) / 30.0).atan() + (0.3).atan()
  force = 0.05 * gravity / 1000.0 / (tilt.cos() - 0.3 * (1.0 + 2.0 * 20.0 / 50.0) * tilt.sin())
  expect torque.is_near(force * tilt.sin() * 30.0, 1e-6)
}

// The rod all but binds at the bottom of this climb, so the knock there is most of the work.
fn steep_climb(shift: F64) -> Text {
  "outline 0:20 {90.0 + shift}:20 {120.0 + shift}:30 {200.0 + shift}:30 {200.0 + shift}:20"
}

test "the work of a turn doesn't depend on the steps, or on where a corner falls in one" {
  shift = each(0.0, 0.001, 0.13, 0.25, 0.499)
  steps = each(720, 733, 2000)
  work = ride("friction 0.3", steep_climb(shift), 60.0, steps).sum(sample => sample.torque)
  fine = ride("friction 0.3", steep_climb(0.0), 60.0, 7200).sum(sample => sample.torque)
  expect (work / F64(steps) / (fine / 7200.0)).is_near(1.0, 1e-3)
}

test "a step that ends a hair past the top of a climb has no knock" {
  sample = design_of("friction 0.3\n{cam_lines("a", "outline 0:20 90:30 180:30")}")
  torques = [90.0, (90.0).nextafter(91.0)].map(end => {
    var follower = follower_on(sample.cams[0], sample, 60.0, angle: 89.0)
    _ = follower.step(89.5, 0.5 / 360.0)
    follower.step(end, 0.5 / 360.0).needed
  })

  expect torques[0].is_near(torques[1], 1e-12)
}

type Radius = Int where 20 <= it <= 30
type Pace = Int where 20 <= it <= 1000

test "on any cam, a rod stays on or above it, falls no faster than freely, and has a torque" (
  corners: [(Radius, Bool); 4],
  speed: Pace,
) {
  var shape = "outline"
  for i, (radius, has_ledge) in corners {
    shape.add(" {i * 90}:{radius}")
    if has_ledge { shape.add(" {i * 90}:20") }
  }

  samples = ride("friction 0.3\nbounce 0.9", shape, F64(speed), 1500)
  for sample in samples {
    expect sample.height >= sample.surface and sample.torque.is_finite()
  }

  for i in 1..samples.size {
    (before, after) = (samples[i - 1], samples[i])
    time = after.seconds - before.seconds
    expect after.height >= before.height + before.velocity * time - 4903.325 * time * time - 1e-9
    expect after.velocity >= before.velocity - 9806.65 * time - 1e-6
  }
}

// How far a cam has fallen along these stretches, between 0 degrees and `angle`.
fn fall_along(drops: [Stretch], angle: F64) -> F64 {
  drops.filter(drop => drop.start.angle <= angle).sum(drop => {
    bottom = if drop.end.angle <= angle { drop.end.radius } else { drop.radius_at(angle) }
    drop.start.radius - bottom
  })
}

type HandSpeed = Int where 45 <= it <= 200

// This looks only at where the rod is, and not at how a jump is measured.
test "a ledge excuses its own depth of the air under a rod, and at most as much again of slope" (
  seed: u64,
  speed: HandSpeed,
) {
  sample = design_of(toys.any_toy(seed).file())
  for cam in sample.cams.filter(cam => guides.jams_of(cam, sample.friction).is_empty()) {
    drops = cam.path().stretches.filter(stretch => stretch.rise() < 0.0)
    ledges = drops.filter(drop => drop.is_ledge())
    slopes = drops.filter(drop => not drop.is_ledge())
    var follower = follower_on(cam, sample, F64(speed))
    var at_last_touch = (fall_along(ledges, 0.0), 0.0)
    for count in 1..=2 * 720 {
      (turns, angle) = (F64(count / 720), F64(count % 720) / 2.0)
      tally = follower.step(angle, 60.0 / F64(speed) / 720.0)
      falls = (
        turns * fall_along(ledges, 360.0) + fall_along(ledges, angle),
        turns * fall_along(slopes, 360.0) + fall_along(slopes, angle),
      )
      air = follower.height - follower.surface
      if air == 0.0 { at_last_touch = falls }
      (depth, slope) = (falls.0 - at_last_touch.0, falls.1 - at_last_touch.1)
      expect air <= tally.jump.height + tally.rebound + depth + min(slope, depth) + 1e-9
    }
  }
}

test "a foot on a round cam needs its friction times its radius, and a roller needs nothing" {
  (foot, grip) = each(("flat 30", 0.3), ("round 6", 0.3), ("roller 12", 0.0))
  for sample in ride("friction 0.3", "outline 0:20\nfoot {foot}", 30.0) {
    expect sample.torque.is_near(0.05 * gravity / 1000.0 * grip * 20.0, 1e-9)
    expect (sample.height, sample.jump) == (20.0, 0.0)
  }
}

test "a plate that's lifted off center levers its rod" {
  // In the middle of this step, the corner at the top of the climb is 5.5 degrees short of the rod.
  torque = ride("friction 0.3", "outline 0:20 100.05:40 200:40\nfoot flat 60", 10.0)[945].torque
  lead = (100.05 - 94.55).to_radians()
  (across, up) = (40.0 * lead.sin(), 40.0 * lead.cos())
  on_upper_guide = (0.3 * (50.0 - up) - across) / 50.0
  guides = on_upper_guide.abs() + (0.3 + on_upper_guide).abs()
  force = 0.05 * (gravity - up * (tau / 6.0).powi(2)) / 1000.0 / (1.0 - 0.3 * guides)
  expect torque.is_near(force * (across + 0.3 * up), 1e-4)
}

test "a plate leaves a corner when that falls away faster than gravity" {
  critical = (gravity / 40.0).sqrt() * 60.0 / tau
  shape = "outline 0:30 90:40 180:30\nfoot flat 60"
  expect ride("friction 0.1", shape, critical * 0.99)
    .all(sample => sample.height - sample.surface < 1e-6)
  expect most(ride("friction 0.1", shape, critical * 1.2), sample => sample.jump) > 0.01
}

test "a foot that's carried over a corner and into a climb is knocked, and doesn't bounce" {
  shape = "outline 0:30 100:30 100:24 {each("110", "110.13", "112.77")}:24 115:30\nfoot flat 20"
  samples = ride("friction 0.3\nbounce 0.9", shape, each(60.0, 100.0, 140.0), each(720, 733))
  expect most(samples, sample => sample.rebound) == 0.0
}

// The rod flies from the level at 90 degrees, and is still in the air as its foot reaches the
// bottom.
test "a ledge excuses a foot its depth, and as much again of the gentler fall" {
  (falls, depth) = each(("", 0.0), ("90:39.99", 0.01), ("90:36", 4.0), ("90:38 90.5:36", 4.0))
  shape = "outline 0:40 90:40 {falls} 115:20 200:20\nfoot {each("flat 10", "round 10")}"
  samples =
    ride("friction 0\nbounce 0", shape, 600.0, 36_000).filter(sample => sample.seconds < 0.05)
  air = most(samples, sample => sample.height - sample.surface)
  expect air > 15.0 and most(samples, sample => sample.jump).is_near(air - 2.0 * depth, 0.001)
}

test "a jump says where the foot touched as it took off" {
  sample =
    design_of("friction 0\n{cam_lines("a", "outline 0:20 60:38 120:38 300:20\nfoot round 20")}")
  var follower = follower_on(sample.cams[0], sample, 180.0, angle: 30.0)
  var highest = Jump { height: 0.0, left_at: 0.0 }
  for count in 61..200 {
    jump = follower.step(F64(count) / 2.0, 1.0 / 3.0 / 720.0).jump
    if jump.height > highest.height { highest = jump }
  }

  expect highest.height > 1.0 and highest.left_at == 60.0
}

// A follower keeps its rod from sinking, and from outrunning a free fall, whatever a glide works
// out. This shows that those limits only ever make up for rounding.
test "a glide leaves a foot on or above its cam, and no lower than a free fall" (
  seed: u64,
  speed: Pace,
) {
  sample = toys.any_shod(seed).design
  cam = sample.cams[0]
  if not guides.jams_of(cam, sample.friction).is_empty() { return }
  var follower = follower_on(cam, sample, F64(speed))
  var tally = Tally {}
  :arcs(arcs) = copy follower.profile else panic("this rod has a foot")
  for each in arcs {
    to = follower.rest_at(each, each.stretch().end.angle)
    seconds = (to.angle - follower.angle) / 6.0 / F64(speed)
    pose = follower.pose_after(each, to, seconds, edit tally)
    expect pose.height >= max(to.height, fallen(follower.height, follower.velocity, seconds)) - 1e-8
    expect pose.velocity >= follower.velocity - gravity * seconds - 1e-6
    follower.glide(each, to.angle, seconds, edit tally)
    expect tally.needed.is_finite() and tally.given_back.is_finite()
  }
}

type Hundredths = Int where 1 <= it <= 800
type SlopeDegrees = Int where 16 <= it <= 60

// This looks only at where the rod is. The cam has one ledge, somewhere on a long fall.
test "no ledge excuses more than twice its depth of the air under a foot" (
  hundredths: Hundredths,
  slopes: (SlopeDegrees, SlopeDegrees),
  speed: HandSpeed,
  seed: u64,
) {
  (depth, at) = (F64(hundredths) / 100.0, 180 + slopes.0)
  falls = "180:45 {at}:35 {at}:{35.0 - depth} {at + slopes.1}:{28.0 - depth}"
  shape = "outline 0:20 {falls}\n{toys.any_shoe(seed).line()}"
  for sample in ride("friction 0", shape, F64(speed), 900) {
    expect sample.height - sample.surface <= sample.jump + sample.rebound + 2.0 * depth + 1e-9
  }
}
