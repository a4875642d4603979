// One rod on its cam, moved a step at a time. Lengths are in millimeters, and times in seconds.
part gliding, proofs/falling

import ./arc { Arc }
import ./design { Cam, Design, Rod }
import ./guides
import ./outline { Point, Stretch }
import ./route { Route }

pub const gravity = 9806.65

// A step may not be longer than this, or a whole bounce could fit inside it.
pub const longest_step = 0.002

// A slower rebound than this, which would rise 0.05 mm, leaves the rod resting on the cam. It's a
// hair under 30, since round designs do rebound at just that, and rounding mustn't decide for them.
const settling_speed = 30.0 - 1e-6

// A smaller gap than this is a rounding error, and not a fall that the rod could bounce from.
const touching_gap = 1e-9

// Less than this many seconds left over from a step is a rounding error too.
const negligible_time = 1e-10

// What explains a rod's being in the air. `floor` is where the cam would be under it if the ledges
// that it has flown over were filled in: it stays level over one, and sinks with a gentler fall
// once the allowance is used up.
data Flight {
  left_at: F64,        // the angle along the cam's path
  rebound: F64 = 0.0,  // how high its last landing made it bounce
  floor: F64,
  allowance: F64 = 0.0,  // the depth of those ledges, less the gentler falls since
}

// The floor once a gentler fall has changed the cam's height by `change`, which isn't above 0.
fn Flight.floor_after(self, change: F64) -> F64 { @floor + min(@allowance + change, 0.0) }

// What each step needs to know about a stretch.
data Grade { slope: F64, is_ledge: Bool }

// How the rod's rest moves along each stretch. A point's has a steady slope, and a foot's curves.
type Profile = grades(List<Grade>) | arcs(List<Arc>)

pub type Follower {
  stretches: List<Stretch>,  // of the cam's path, or of the heights at which a foot rests
  profile: Profile,
  rod: Rod,
  friction: F64,
  bounce: F64,
  radians_per_second: F64,
  index: Int,  // the stretch that's under the rod
  angle: F64,
  pub readonly surface: F64,  // the height at which the rod would rest
  pub readonly height: F64,
  pub readonly velocity: F64,
  flight: Flight?,
  pub readonly cam: ProofOnly<Cam>,
  pub readonly steps: ProofOnly<List<Step>> = proof_only([]),  // every one that it has taken
}
  // A rod never sinks into its cam.
  claim not (@height < @surface)

// A rod's route, cut into the stretches that it's stepped along. It's the same at any rotation or
// speed.
pub type Course { stretches: List<Stretch>, profile: Profile }

// The rod must not jam.
pub fn Course.new(route: Route, rod: Rod, friction: F64) -> Course {
  match route {
    :pointed(path) => {
      grades = List.filled_by(path.stretches.size, index => Grade {
        slope: path.stretches[index].slope(),
        is_ledge: path.is_ledge(index),
      })

      Course { stretches: path.stretches, profile: :grades(grades) }
    }
    :footed(_, track) => {
      arcs = arc.arcs_of(track, rod, friction)
      Course { stretches: arcs.map(each => each.stretch()), profile: :arcs(arcs) }
    }
  }
}

// Starts with the rod resting on the cam at `angle`. `course` has to be that cam's.
pub fn Follower.new(
  cam: Cam,
  take course: Course,
  design: Design,
  radians_per_second: F64,
  angle: F64,
) -> Follower {
  claim identical(result.cam, cam) and result.steps.is_empty()

  Course { stretches, profile } = take course
  index = stretches.partition_point(stretch => stretch.end.angle <= angle)
  surface = match profile {
    :grades(_) => stretches[index].radius_at(angle)
    :arcs(arcs) => arcs[index].height_at(angle)
  }

  Follower {
    stretches,
    profile,
    rod: cam.rod,
    friction: design.friction,
    bounce: design.bounce,
    radians_per_second,
    index,
    angle,
    surface,
    height: surface,
    velocity: 0.0,
    flight: none,
    cam: proof_only(cam),
  }
}

// With its cam's angle, this decides all that a rod will do from now on.
pub type Pose { height: F64, velocity: F64, flight: Flight? }

pub fn Follower.pose(self) -> Pose {
  Pose { height: @height, velocity: @velocity, flight: @flight }
}

// How much higher a rod is than a ledge or a bounce explains.
pub data Jump { height: F64, left_at: F64 }

// What happened during a step. The first two are torques on the cam's shaft, in newton millimeters
// times the seconds that they acted for. Gears add to the one, and take from the other.
pub data Tally {
  needed: F64 = 0.0,
  given_back: F64 = 0.0,
  jump: Jump = Jump { height: 0.0, left_at: 0.0 },  // the highest at any instant
  rebound: F64 = 0.0,                               // the height of the highest bounce
}

pub spec data Step { angle: F64, seconds: F64, tally: Tally }

// A rod as a step begins, and how long that step is.
spec data Start { height: F64, velocity: F64, seconds: F64 }

// Where gravity alone would take a rod. This must not share `fallen` or `gravity` with the code.
spec fn free_fall(start: Start, seconds: F64) -> F64 {
  start.height + start.velocity * seconds - 9806.65 * seconds * seconds / 2.0
}

// These two keep rounding errors small. The limits are 100 meters, and a kilometer a second.
spec fn is_modest(start: Start) -> Bool {
  start.height.abs() <= 1e5 and start.velocity.abs() <= 1e6 and 0.0 <= start.seconds <= 0.0021
}

spec fn is_on_a_usual_cam(stretches: [Stretch], angle: F64) -> Bool {
  stretches.size <= 100_000 and stretches.last() is some(last) and angle < last.end.angle
}

// Turns the cam on to `angle`, which is less than 360 and takes `seconds` to reach. It's inline
// because a call would make a pointed rod's run about a tenth slower.
pub inline fn Follower.step(edit self, angle: F64, seconds: F64) -> Tally {
  spec start = Start { height: old @height, velocity: old @velocity, seconds }
  spec is_usual = is_modest(start) and is_on_a_usual_cam(old @stretches, angle)

  // The cam can only push. However many corners pass, the rod ends no lower than a free fall would
  // take it, and isn't falling any faster. The margins are for rounding.
  claim if is_usual and not @height.is_nan() {
    @height >= free_fall(start, seconds) - 0.001
      and not (@velocity < start.velocity - 9806.65 * seconds - 0.001)
  }

  claim identical(@steps, old @steps + [Step { angle, seconds, tally: result }])
  claim identical(@cam, old @cam)

  // The step is split at each corner, so that the rod leaves a ledge at its very edge.
  var tally = Tally {}, remaining = seconds, must_wrap = angle < @angle
  spec var slides = 0
  while must_wrap or angle >= @stretches[@index].end.angle {
    invariant identical(@stretches, old @stretches)
    invariant if is_usual and slides > 0 {
      0 <= @index < @stretches.size
        and slides <= @index + if must_wrap { 0 } else { @stretches.size }
    }

    invariant if is_usual { keeps_above(@height, @velocity, start, remaining, slides) }

    corner = @stretches[@index].end
    elapsed = within((corner.angle - @angle).to_radians() / @radians_per_second, remaining)
    spec before = self
    @slide(corner, elapsed, edit tally)
    proof if is_usual {
      one_more_slide(before, self, start, remaining, elapsed, slides)
    }

    spec slides += 1
    remaining -= elapsed
    @index += 1
    if @index == @stretches.size { (@index, @angle, must_wrap) = (0, 0.0, false) }
  }

  if angle > @angle or remaining > negligible_time {
    spec before = self
    @slide(Point { angle, radius: @stretches[@index].radius_at(angle) }, remaining, edit tally)
    proof if is_usual {
      one_more_slide(before, self, start, remaining, remaining, slides)
    }
  }

  @steps = proof_only(@steps + [Step { angle, seconds, tally }])
  tally
}

// Keeps rounding from giving a part of a step more time than is left, or less than none.
fn within(seconds: F64, limit: F64) -> F64 {
  if seconds > limit { limit } else if seconds > 0.0 { seconds } else { 0.0 }
}

// Turns the cam along one stretch, until `to` is under the rod. It's inline so that the rarer
// `fly` stays a call, without which every step is about a tenth slower.
inline fn Follower.slide(edit self, to: Point, seconds: F64, edit tally: Tally) {
  claim not (@height < fallen(old @height, old @velocity, seconds))
  claim if seconds >= 0.0 { was_only_pushed(old self, self, seconds) }

  grade = match @profile {
    :grades(grades) => grades[@index]
    :arcs(arcs) => return @glide(arcs[@index], to.angle, seconds, edit tally)
  }

  slope = grade.slope
  surface_velocity = slope * @radians_per_second
  stays_on = @velocity <= surface_velocity and fallen(@height, @velocity, seconds) <= to.radius
  if @flight is not none or not stays_on { return @fly(grade, to, seconds, edit tally) }

  // The cam knocks the rod up to its own speed, and then carries its weight.
  if @velocity < surface_velocity {
    @push(surface_velocity - @velocity, @surface, slope, edit tally)
  }

  @push(gravity * seconds, 0.5 * (@surface + to.radius), slope, edit tally)
  (@angle, @surface, @height, @velocity) = (to.angle, to.radius, to.radius, surface_velocity)
}

// Does the same for a rod that's in the air, or is leaving the cam. It may land again.
fn Follower.fly(edit self, grade: Grade, to: Point, seconds: F64, edit tally: Tally) {
  Grade { slope, is_ledge } = grade
  is_vertical = @stretches[@index].is_vertical()
  surface_velocity = slope * @radians_per_second
  floor_velocity = if is_ledge { 0.0 } else { min(surface_velocity, 0.0) }
  var flight = @flight else Flight { left_at: @angle, floor: @surface }
  if not is_vertical {
    @measure(flight, surface_velocity, floor_velocity, seconds, edit tally)
  }

  flight.floor = max(flight.floor_after(floor_velocity * seconds), to.radius)
  earned = if is_ledge { @surface - to.radius } else { floor_velocity * seconds }
  flight.allowance = max(flight.allowance + earned, 0.0)

  (from, gap, parting) = (@surface, @height - @surface, @velocity - surface_velocity)
  free_height = fallen(@height, @velocity, seconds)
  (@angle, @surface, @height) = (to.angle, to.radius, max(free_height, to.radius))
  @velocity -= gravity * seconds
  @flight = if free_height > to.radius { flight } else { none }

  // A rod that has had no time to rise is still touching the cam, but it hasn't landed.
  if free_height > to.radius or is_vertical or @velocity >= surface_velocity { return }

  impact = (parting * parting + 2.0 * gravity * gap).sqrt()
  landing = min((parting + impact) / gravity, seconds)
  (landed_at, since) = (from + surface_velocity * landing, seconds - landing)
  rebound = @bounce * impact
  if gap > touching_gap and rebound >= settling_speed {
    peak = rebound * rebound / (2.0 * gravity)
    @height = max(to.radius, to.radius + fallen(0.0, rebound, since))
    @velocity += impact + rebound
    floor = max(landed_at + floor_velocity * since, to.radius)

    // A landing ends the allowance, but the rod may bounce on over the rest of a sloping ledge.
    allowance = if is_ledge { landed_at - to.radius } else { 0.0 }
    @flight = Flight { left_at: to.angle, rebound: peak, floor, allowance }
    tally.rebound = max(tally.rebound, peak)
    @push(impact + rebound, landed_at, slope, edit tally)
  } else {
    @velocity = surface_velocity
    @push(impact, landed_at, slope, edit tally)
    @push(gravity * since, 0.5 * (landed_at + to.radius), slope, edit tally)
  }
}

// Counts the highest jump in the next `seconds` of a flight, which may be between two steps.
fn Follower.measure(
  self,
  flight: Flight,
  surface_velocity: F64,
  floor_velocity: F64,
  seconds: F64,
  edit tally: Tally,
) {
  // It's when the rod stops rising, or stops gaining on the cam, or the cam climbs past the floor.
  (top, level) = (@velocity / gravity, (@velocity - surface_velocity) / gravity)
  passing = if surface_velocity == 0.0 { 0.0 } else { (flight.floor - @surface) / surface_velocity }

  for instant in [top, level, passing] {
    time = instant.clamp(0.0, seconds)
    floor = max(@surface + surface_velocity * time, flight.floor_after(floor_velocity * time))
    height = fallen(@height, @velocity, time) - floor - flight.rebound
    if height > tally.jump.height { tally.jump = Jump { height, left_at: flight.left_at } }
  }

  tally.rebound = max(tally.rebound, flight.rebound)
}

// Counts the torque that adds `gain` to the rod's velocity. On a steep climb that changes quickly
// with the radius, so it has to be taken where the push really comes.
fn Follower.push(self, gain: F64, radius: F64, slope: F64, edit tally: Tally) {
  push = guides.push(@rod, @friction, radius, slope)
  impulse = @rod.grams * 1e-6 * gain * radius * push.sideways / push.upward
  if push.sideways > 0.0 { tally.needed += impulse } else { tally.given_back -= impulse }
}

fn fallen(height: F64, velocity: F64, seconds: F64) -> F64 {
  height + (velocity - 0.5 * gravity * seconds) * seconds
}
