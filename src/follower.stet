// One rod on its cam, moved a step at a time. Lengths are in millimeters, and times in seconds.
import ./design { Cam, Design, Rod }
import ./guides
import ./outline { Point, Stretch }

pub const gravity = 9806.65

// A step may not be longer than this, or a whole bounce could fit inside it.
pub const longest_step = 0.002

// A slower rebound than this, which would rise 0.05 mm, leaves the rod resting on the cam.
const settling_speed = 30.0

// A smaller gap than this is a rounding error, and not a fall that the rod could bounce from.
const touching_gap = 1e-9

// What explains a rod's being in the air.
data Flight {
  left_at: F64,          // the angle along the cam's path
  rebound: F64 = 0.0,    // how high its last landing made it bounce
  ledge_top: F64 = 0.0,  // the highest ledge that it has passed over
}

pub type Follower {
  stretches: List<Stretch>,
  rod: Rod,
  friction: F64,
  bounce: F64,
  radians_per_second: F64,
  index: Int,  // the stretch that's under the rod
  angle: F64,
  pub readonly surface: F64,  // the height of the cam under the rod
  pub readonly height: F64,
  pub readonly velocity: F64,
  flight: Flight?,
}
  // A rod never sinks into its cam.
  claim not (@height < @surface)

// Starts with the rod resting on the cam at `angle`. The cam must not jam.
pub fn Follower.new(cam: Cam, design: Design, radians_per_second: F64, angle: F64) -> Follower {
  path = cam.path()
  surface = path.radius_at(angle)
  Follower {
    stretches: path.stretches,
    rod: cam.rod,
    friction: design.friction,
    bounce: design.bounce,
    radians_per_second,
    index: path.stretches.partition_point(stretch => stretch.end.angle <= angle),
    angle,
    surface,
    height: surface,
    velocity: 0.0,
    flight: none,
  }
}

// Turns the cam on to `angle`, which is less than 360 and takes `seconds` to reach. Returns the
// average torque that this needed from the cam's shaft, in newton millimeters.
pub fn Follower.step(edit self, angle: F64, seconds: F64) -> F64 {
  // The step is split at each corner, so that the rod leaves a ledge at its very edge.
  var impulse = 0.0, remaining = seconds, must_wrap = angle < @angle
  while must_wrap or angle >= @stretches[@index].end.angle {
    corner = @stretches[@index].end
    elapsed = (corner.angle - @angle).to_radians() / @radians_per_second
    impulse += @slide(corner, elapsed)
    remaining -= elapsed
    @index += 1
    if @index == @stretches.size { (@index, @angle, must_wrap) = (0, 0.0, false) }
  }

  if angle > @angle {
    impulse += @slide(
      Point { angle, radius: @stretches[@index].radius_at(angle) },
      max(remaining, 0.0),
    )
  }

  impulse / seconds
}

// Turns the cam along one stretch, until `to` is under the rod. Returns the torque that this
// needed, multiplied by the time that it acted for.
fn Follower.slide(edit self, to: Point, seconds: F64) -> F64 {
  // The cam can only push, so a rod never falls faster than it would by itself.
  claim not (@height < fallen(old @height, old @velocity, seconds))

  stretch = @stretches[@index]
  flight = @flight else Flight { left_at: @angle }
  ledge_top = if stretch.is_ledge() { stretch.start.radius } else { 0.0 }
  was_clear = @height - @surface > touching_gap
  free_height = fallen(@height, @velocity, seconds)
  free_velocity = @velocity - gravity * seconds
  (@angle, @surface) = (to.angle, to.radius)
  if free_height > to.radius {
    @flight = Flight { ..flight, ledge_top: max(flight.ledge_top, ledge_top) }
    (@height, @velocity) = (free_height, free_velocity)
    return 0.0
  }

  (@height, @flight) = (to.radius, none)
  if stretch.is_vertical() { return 0.0 }  // This ledge is too small to leave.

  slope = stretch.slope()
  surface_velocity = slope * @radians_per_second
  closing = surface_velocity - free_velocity
  @velocity = max(surface_velocity, free_velocity)
  if was_clear and hop_after(closing, to.radius - free_height, @bounce) is some(hop) {
    @height = max(to.radius, to.radius + hop.gap)
    @velocity = surface_velocity + hop.velocity
    @flight = Flight { left_at: to.angle, rebound: hop.peak, ledge_top }
  }

  newton_seconds = @rod.grams * 1e-6 * (@velocity - free_velocity)
  push = guides.push(@rod, @friction, to.radius, slope)
  newton_seconds * push.sideways / push.upward * to.radius
}

fn fallen(height: F64, velocity: F64, seconds: F64) -> F64 {
  height + (velocity - 0.5 * gravity * seconds) * seconds
}

// A bounce at the end of the step in which it began, measured from the cam's surface.
data Hop { gap: F64, velocity: F64, peak: F64 }

// A free fall would have ended the step `depth` inside the cam, and closing at `closing`. From
// those we work back to the instant that it landed. Returns none if the rod settles.
fn hop_after(closing: F64, depth: F64, bounce: F64) -> Hop? {
  if closing <= 0.0 { return none }
  impact = max(closing * closing - 2.0 * gravity * depth, 0.0).sqrt()
  rebound = bounce * impact
  if rebound < settling_speed { return none }

  since = (closing - impact) / gravity
  Hop {
    gap: fallen(0.0, rebound, since),
    velocity: rebound - gravity * since,
    peak: rebound * rebound / (2.0 * gravity),
  }
}

pub data Jump { height: F64, left_at: F64 }

// How much higher the rod is than a ledge or a bounce explains. It's none if the rod is on the cam.
pub fn Follower.jump(self) -> Jump? {
  flight = try @flight
  Jump {
    height: @height - flight.rebound - max(@surface, flight.ledge_top),
    left_at: flight.left_at,
  }
}

// The height of the bounce that the rod is in, or 0.
pub fn Follower.rebound(self) -> F64 { @flight?.rebound else 0.0 }
