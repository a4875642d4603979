// One rod on its cam, moved a step at a time. Lengths are in millimeters, and times in seconds.
import ./design { Cam, Design, Rod }
import ./guides
import ./outline { Point, Stretch }

pub const gravity = 9806.65

// A step may not be longer than this, or a whole bounce could fit inside it.
pub const longest_step = 0.002

// A slower rebound than this, which would rise 0.05 mm, leaves the rod resting on the cam.
const settling_speed = 30.0

// A smaller gap than this is a rounding error, and not a fall that the rod could bounce from.
const touching_gap = 1e-9

// What explains a rod's being in the air.
data Flight {
  left_at: F64,          // the angle along the cam's path
  rebound: F64 = 0.0,    // how high its last landing made it bounce
  ledge_top: F64 = 0.0,  // the highest ledge that it has passed over
}

// What each step needs to know about a stretch. `ledge_top` is 0 unless it's a ledge.
data Grade { slope: F64, ledge_top: F64 }

pub type Follower {
  stretches: List<Stretch>,
  grades: List<Grade>,  // one for each stretch
  rod: Rod,
  friction: F64,
  bounce: F64,
  radians_per_second: F64,
  index: Int,  // the stretch that's under the rod
  angle: F64,
  pub readonly surface: F64,  // the height of the cam under the rod
  pub readonly height: F64,
  pub readonly velocity: F64,
  flight: Flight?,
}
  // A rod never sinks into its cam.
  claim not (@height < @surface)

// Starts with the rod resting on the cam at `angle`. The cam must not jam.
pub fn Follower.new(cam: Cam, design: Design, radians_per_second: F64, angle: F64) -> Follower {
  path = cam.path()
  surface = path.radius_at(angle)
  Follower {
    stretches: path.stretches,
    grades: path.stretches.map(stretch => Grade {
      slope: stretch.slope(),
      ledge_top: if stretch.is_ledge() { stretch.start.radius } else { 0.0 },
    }),
    rod: cam.rod,
    friction: design.friction,
    bounce: design.bounce,
    radians_per_second,
    index: path.stretches.partition_point(stretch => stretch.end.angle <= angle),
    angle,
    surface,
    height: surface,
    velocity: 0.0,
    flight: none,
  }
}

// What a step asked of the cam's shaft, as torques in newton millimeters times the seconds that
// they acted for. They're kept apart because gears add to the one, and take from the other.
pub data Move { needed: F64 = 0.0, given_back: F64 = 0.0 }

// Turns the cam on to `angle`, which is less than 360 and takes `seconds` to reach.
pub fn Follower.step(edit self, angle: F64, seconds: F64) -> Move {
  // The step is split at each corner, so that the rod leaves a ledge at its very edge.
  var move = Move {}, remaining = seconds, must_wrap = angle < @angle
  while must_wrap or angle >= @stretches[@index].end.angle {
    corner = @stretches[@index].end
    elapsed = (corner.angle - @angle).to_radians() / @radians_per_second
    @slide(corner, elapsed, edit move)
    remaining -= elapsed
    @index += 1
    if @index == @stretches.size { (@index, @angle, must_wrap) = (0, 0.0, false) }
  }

  if angle > @angle {
    to = Point { angle, radius: @stretches[@index].radius_at(angle) }
    @slide(to, max(remaining, 0.0), edit move)
  }

  move
}

// Turns the cam along one stretch, until `to` is under the rod.
fn Follower.slide(edit self, to: Point, seconds: F64, edit move: Move) {
  // The cam can only push, so a rod never falls faster than it would by itself.
  claim not (@height < fallen(old @height, old @velocity, seconds))

  Grade { slope, ledge_top } = @grades[@index]
  flight = @flight else Flight { left_at: @angle }
  (from, gap) = (@surface, @height - @surface)
  free_height = fallen(@height, @velocity, seconds)
  free_velocity = @velocity - gravity * seconds
  (@angle, @surface) = (to.angle, to.radius)
  if free_height > to.radius {
    @flight = Flight { ..flight, ledge_top: max(flight.ledge_top, ledge_top) }
    (@height, @velocity) = (free_height, free_velocity)
    return
  }

  (@height, @flight) = (to.radius, none)
  if @stretches[@index].is_vertical() { return }  // This ledge is too small to leave.

  surface_velocity = slope * @radians_per_second
  parting = @velocity - surface_velocity
  @velocity = max(surface_velocity, free_velocity)
  if free_velocity >= surface_velocity { return }  // It's leaving, and has had no time to rise.

  // The rod meets the cam with a knock, at once if it was resting there, and then rides or bounces.
  var impact = -parting, landing = 0.0
  if gap > touching_gap or parting > 0.0 {
    impact = (parting * parting + 2.0 * gravity * gap).sqrt()
    landing = min((parting + impact) / gravity, seconds)
  }

  (knocked_at, since) = (from + surface_velocity * landing, seconds - landing)
  rebound = @bounce * impact
  if gap > touching_gap and rebound >= settling_speed {
    @height = max(to.radius, to.radius + fallen(0.0, rebound, since))
    @velocity = free_velocity + (impact + rebound)
    @flight = Flight { left_at: to.angle, rebound: rebound * rebound / (2.0 * gravity), ledge_top }
    @push(impact + rebound, knocked_at, slope, edit move)
  } else {
    if impact > 0.0 { @push(impact, knocked_at, slope, edit move) }
    @push(gravity * since, 0.5 * (knocked_at + to.radius), slope, edit move)
  }
}

// Counts the torque that adds `gain` to the rod's velocity. On a steep climb that changes quickly
// with the radius, so it has to be taken where the push really comes.
fn Follower.push(self, gain: F64, radius: F64, slope: F64, edit move: Move) {
  push = guides.push(@rod, @friction, radius, slope)
  impulse = @rod.grams * 1e-6 * gain * push.sideways / push.upward * radius
  if impulse > 0.0 { move.needed += impulse } else { move.given_back -= impulse }
}

fn fallen(height: F64, velocity: F64, seconds: F64) -> F64 {
  height + (velocity - 0.5 * gravity * seconds) * seconds
}

pub data Jump { height: F64, left_at: F64 }

// How much higher the rod is than a ledge or a bounce explains. It's none if the rod is on the cam.
pub fn Follower.jump(self) -> Jump? {
  flight = try @flight
  Jump {
    height: @height - flight.rebound - max(@surface, flight.ledge_top),
    left_at: flight.left_at,
  }
}

// The height of the bounce that the rod is in, or 0.
pub fn Follower.rebound(self) -> F64 { @flight?.rebound else 0.0 }
