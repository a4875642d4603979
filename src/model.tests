// A second account of the physics, for tests to compare whole runs with.
//
// It takes no steps, but solves for the instant of each take-off and landing. It's written from
// README.md and NOTES.md, and must import nothing from the program, or one slip would change both.
import math { pi }

const g = 9806.65

pub data Corner { angle: F64, radius: F64 }

// A cam and its rod. `teeth` has the driver and the driven gear of each pair from the crank on.
pub data Figure {
  corners: List<Corner>,
  teeth: List<(Int, Int)> = [],
  is_flipped: Bool = false,
  rotation: Int = 0,
  grams: F64 = 50.0,
  guide_spacing: F64 = 50.0,
  guide_height: F64 = 50.0,
}

pub data Toy { figures: List<Figure>, friction: F64, bounce: F64 = 0.3, handle: F64 = 40.0 }

// Reads corners such as "0:20 90:30".
pub fn corners(text: Str) -> List<Corner> {
  text.words().map(word => {
    (angle, some(radius)) = word.cut(':') else panic("a corner needs a colon")
    Corner {
      angle: angle.to_float() else panic("bad angle"),
      radius: radius.to_float() else panic("bad radius"),
    }
  })
}

// The toy's design file. Its cams are named c0, c1 and so on.
pub fn Toy.file(self) -> Text {
  var text = "friction {@friction}\nbounce {@bounce}\nhandle {@handle}\n"
  for index, figure in @figures {
    var shaft = "crank"
    for pair, (driver, driven) in figure.teeth {
      text.add("gear {shaft} {driver} drives s{index}-{pair} {driven}\n")
      shaft = "s{index}-{pair}"
    }

    points = figure.corners.map(corner => "{corner.angle}:{corner.radius}").join(" ")
    text.add("cam c{index}\non {shaft}\noutline {points}\nrotation {figure.rotation}\n")
    text.add("weight {figure.grams}\nguide-spacing {figure.guide_spacing}\n")
    text.add(
      "guide-height {figure.guide_height}\n{if figure.is_flipped { "flipped\n" } else { "" }}"
    )
  }

  text
}

// The products of the drivers' teeth, and of the driven gears'.
fn Figure.tooth_products(self) -> (Int, Int) {
  var drivers = 1, driven = 1
  for pair in @teeth { (drivers, driven) = (drivers * pair.0, driven * pair.1) }
  (drivers, driven)
}

pub fn Figure.gearing(self) -> F64 { F64(@tooth_products().0) / F64(@tooth_products().1) }

pub fn Toy.cycle(self) -> Int {
  var turns = 1
  while @figures.any(figure => turns * figure.tooth_products().0 % figure.tooth_products().1 != 0) {
    turns += 1
  }

  turns
}

// Marks count counterclockwise, so on a cam that turns clockwise they reach the top in order.
pub fn Figure.marks_count_up(self) -> Bool {
  var counts_up = not @is_flipped
  for _ in @teeth { counts_up = not counts_up }
  counts_up
}

// A part of a cam's edge, by the degrees of the crank at which its ends pass under the rod.
data Ramp { from: F64, to: F64, from_radius: F64, to_radius: F64 }

fn Ramp.radius(self, at: F64) -> F64 {
  @from_radius + (@to_radius - @from_radius) * (at - @from) / (@to - @from)
}

// All that passes under the rod between two positions of the crank, and a little more.
fn Figure.ramps(self, from: F64, to: F64) -> List<Ramp> {
  sign = if @marks_count_up() { 1.0 } else { -1.0 }
  met = if sign > 0.0 { @corners } else { @corners.reversed() }
  laps = [from, to].map(at => (at * @gearing() / 360.0).floor().to_int() else panic("too far"))
  var passes = List<Corner>()
  for lap in laps[0] - 1..laps[1] + 4 {
    for corner in met {
      turned = sign * corner.angle + 360.0 * F64(lap) - F64(@rotation)
      at = turned * F64(@tooth_products().1) / F64(@tooth_products().0)
      passes.push(Corner { ..corner, angle: at })
    }
  }

  List.filled_by(passes.size - 1, i => Ramp {
    from: passes[i].angle,
    to: passes[i + 1].angle,
    from_radius: passes[i].radius,
    to_radius: passes[i + 1].radius,
  })
}

// The height of the cam under its rod, when the crank has turned this many degrees.
pub fn Figure.radius_at(self, at: F64) -> F64 {
  ramps = @ramps(at, at)
  (ramps.first_where(ramp => ramp.to > at) else panic("the ramps go on past it")).radius(at)
}

// The angle between the edge and the level, where its radius is `radius`.
fn Figure.incline(self, ramp: Ramp, radius: F64) -> F64 {
  along = radius * ((ramp.to - ramp.from) * @gearing()).to_radians()
  (ramp.to_radius - ramp.from_radius).atan2(along)
}

// The force at the handle for each newton that holds the rod up, from a balance of the forces and
// moments on the rod. It's none if no force would lift it.
fn Toy.advantage(self, figure: Figure, ramp: Ramp, radius: F64) -> F64? {
  incline = figure.incline(ramp, radius)
  tilt = incline + @friction.atan()
  on_upper_guide = tilt.sin().abs() * (figure.guide_height - radius) / figure.guide_spacing
  on_lower_guide = tilt.sin().abs() + on_upper_guide
  lift = tilt.cos() - incline.sign() * @friction * (on_lower_guide + on_upper_guide)
  if lift < 1e-12 { return none }

  var force = tilt.sin() / lift * radius * figure.gearing() / @handle
  for (driver, driven) in figure.teeth {
    loss = 1.0 + pi * @friction * F64(driver + driven) / F64(driver * driven)
    force = if force > 0.0 { force * loss } else { force / loss }
  }

  force
}

// This tries all along each climb, and doesn't assume that its bottom is the worst place.
pub fn Toy.jams(self, figure: Figure) -> Bool {
  figure.ramps(0.0, 0.0).any(ramp => {
    rise = ramp.to_radius - ramp.from_radius
    radii = List.filled_by(9, eighth => ramp.from_radius + rise * F64(eighth) / 8.0)
    rise > 0.0 and radii.any(radius => @advantage(figure, ramp, radius) is none)
  })
}

// What one rod does in the cycle. The lists have an item for each half degree of the crank.
pub data Motion {
  heights: List<F64>,  // as that half degree ends
  efforts: List<F64>,  // the average over it, starting `lead` items before the cycle
  jump: F64 = 0.0,
  bounce: F64 = 0.0,
}

// The first effort that's felt in the cycle includes this many half degrees from before it.
const lead = 9

// A rod on its way. Time is measured in degrees of the crank, so speeds are in mm for each degree.
data Ride {
  toy: Toy,
  figure: Figure,
  degrees_per_second: F64,
  now: F64,
  height: F64,
  speed: F64 = 0.0,
  is_flying: Bool = false,
  rebound: F64 = 0.0,
  hollow: F64 = 0.0,  // the depth of the falls that it's excused, less the climbs since
  ledges: F64 = 0.0,  // the depth of the ledges that it has flown over since it last landed
  slopes: F64 = 0.0,  // the depth of the gentler falls that those have excused
  motion: Motion,
}

fn Ride.pull(self) -> F64 { g / @degrees_per_second.powi(2) }

fn half_degree_at(time: F64) -> Int { (time * 2.0 + 1e-9).floor().to_int() else panic("too far") }

// Adds the effort of changing the rod's speed by `change`, at one instant.
fn Ride.shove(edit self, ramp: Ramp, time: F64, change: F64) {
  newton_degrees = @figure.grams * 1e-6 * change * @degrees_per_second.powi(2)
  advantage = @toy.advantage(@figure, ramp, ramp.radius(time)) else panic("this rod jams")
  if edit @motion.efforts.get(half_degree_at(time) + lead) is some(effort) {
    effort += newton_degrees * advantage / 0.5
  }
}

// Moves on to `until`, with this acceleration.
fn Ride.advance(edit self, until: F64, acceleration: F64) {
  for half in max(half_degree_at(@now), 0)..half_degree_at(until) {
    time = F64(half + 1) / 2.0 - @now
    @motion.heights.push(@height + @speed * time + acceleration * time * time / 2.0)
  }

  time = until - @now
  @height += @speed * time + acceleration * time * time / 2.0
  (@now, @speed) = (until, @speed + acceleration * time)
}

fn Ride.carry(edit self, ramp: Ramp, until: F64) {
  for half in max(half_degree_at(@now), -lead)..=half_degree_at(until) {
    (from, to) = (max(F64(half) / 2.0, @now), min(F64(half + 1) / 2.0, until))
    if to - from < 1e-9 { continue }
    for eighth in 0..8 {
      @shove(ramp, from + (to - from) * (F64(eighth) + 0.5) / 8.0, @pull() * (to - from) / 8.0)
    }
  }

  @advance(until, 0.0)
}

// How much of a ramp's next `fall` is excused. For a climb that's below 0, and fills the hollow.
fn Ride.excused(self, fall: F64, is_ledge: Bool) -> F64 {
  if is_ledge { fall } else { min(fall, @ledges - @slopes) }
}

// The rod is highest above the ramp and its hollow when it's level, or moving as the ramp is, or
// the hollow has just been filled.
fn Ride.fly(edit self, ramp: Ramp, until: F64, ramp_speed: F64) {
  is_ledge = @figure.incline(ramp, ramp.from_radius) < -pi / 3.0
  var times: List<F64> = [0.0, until - @now, @speed / @pull(), (@speed - ramp_speed) / @pull()]
  if ramp_speed != 0.0 { times.push(@hollow / ramp_speed) }
  for time in times.filter(time => 0.0 <= time <= until - @now and @now >= 0.0) {
    height = @height + @speed * time - @pull() * time * time / 2.0
    floor = ramp.radius(@now + time) + max(@hollow + @excused(-ramp_speed * time, is_ledge), 0.0)
    @motion.jump = max(@motion.jump, height - floor - @rebound)
    @motion.bounce = max(@motion.bounce, @rebound)
  }

  excused = @excused(-ramp_speed * (until - @now), is_ledge)
  @hollow = max(@hollow + excused, 0.0)
  if is_ledge { @ledges += excused } else if excused > 0.0 { @slopes += excused }
  @advance(until, -@pull())
}

fn Ride.cross(edit self, ramp: Ramp, until: F64) {
  if ramp.from == ramp.to {
    depth = ramp.from_radius - ramp.to_radius
    (@is_flying, @hollow, @ledges) = (true, @hollow + depth, @ledges + depth)
    return
  }

  ramp_speed = (ramp.to_radius - ramp.from_radius) / (ramp.to - ramp.from)
  while @is_flying or @speed > ramp_speed {
    @is_flying = true
    (gap, parting) = (max(@height - ramp.radius(@now), 0.0), @speed - ramp_speed)
    impact = (parting * parting + 2.0 * @pull() * gap).sqrt()
    landing = @now + (parting + impact) / @pull()
    @fly(ramp, min(landing, until), ramp_speed)
    if landing >= until { return }

    // A rebound of under 30 mm a second settles.
    @is_flying = @toy.bounce * impact * @degrees_per_second >= 30.0 - 1e-6
    kept = if @is_flying { @toy.bounce * impact } else { 0.0 }
    @shove(ramp, landing, impact + kept)
    (@speed, @rebound) = (ramp_speed + kept, kept * kept / (2.0 * @pull()))
    (@hollow, @ledges, @slopes) = (0.0, 0.0, 0.0)
  }

  @shove(ramp, @now, ramp_speed - @speed)
  @speed = ramp_speed
  @carry(ramp, until)
}

// The rods start at rest, early enough for the slowest cam to make a turn before the cycle.
pub fn Toy.motion(self, figure: Figure, speed: Int, cycles: Int = 1) -> Motion {
  turns = cycles * @cycle()
  slowest = @figures.map(each => each.gearing()).min() else panic("a toy has figures")
  (start, end) = (-360.0 * (1.0 / slowest - 1e-9).ceil(), 360.0 * F64(turns))
  ramps = figure.ramps(start, end).filter(ramp => ramp.to > start and ramp.from <= end)
  var ride = Ride {
    toy: self,
    figure,
    degrees_per_second: 6.0 * F64(speed),
    now: start,
    height: ramps[0].radius(start),
    motion: Motion { heights: [], efforts: List.filled(lead + 720 * turns, 0.0) },
  }

  for ramp in ramps {
    if ride.now < 0.0 and ramp.to > 0.0 { ride.cross(ramp, 0.0) }
    ride.cross(ramp, min(ramp.to, end))
  }

  ride.motion
}

// What the hand feels at each half degree of the cycle: the average over the last 5 degrees.
pub fn felt(motions: [Motion]) -> List<F64> {
  List.filled_by(motions[0].efforts.size - lead, half => {
    motions.sum(motion => motion.efforts[half..half + lead + 1].sum()) / 10.0
  })
}

// The model has to agree with paper too.
test "the model knocks a rod up to the speed of a climb, and tosses it at the top" {
  figure = Figure { corners: corners("0:20 90:20 180:40 270:40") }
  motion = Toy { figures: [figure], friction: 0.0 }.motion(figure, 120)
  slope = 20.0 / (pi / 2.0)
  knock = 0.05 * 0.160 * slope / 40.0 / (0.5 / 720.0)
  expect motion.efforts[lead + 180].is_near(knock + 0.05 * 9.80665 * slope / 40.0, 1e-9)
  expect motion.jump.is_near(160.0 * 160.0 / (2.0 * g), 1e-9)
  expect motion.heights[269].is_near(30.0, 1e-9)
}
