// One rod on its cam, moved a step at a time. Lengths are in millimeters, and times in seconds.
import ./design { Cam, Design, Rod }
import ./guides
import ./outline { Stretch }

pub const gravity = 9806.65

// A step may not be longer than this, or a whole bounce could fit inside it.
pub const longest_step = 0.002

// A slower rebound than this, which would rise 0.05 mm, leaves the rod resting on the cam.
const settling_speed = 30.0

// What explains a rod's being in the air.
data Flight {
  left_at: F64,          // the angle along the cam's path
  rebound: F64 = 0.0,    // how high its last landing made it bounce
  ledge_top: F64 = 0.0,  // the highest ledge that it has passed over
}

pub type Follower {
  stretches: List<Stretch>,
  rod: Rod,
  friction: F64,
  bounce: F64,
  radians_per_second: F64,
  index: Int,  // the stretch that's under the rod
  angle: F64,
  pub readonly surface: F64,  // the height of the cam under the rod
  pub readonly height: F64,
  pub readonly velocity: F64,
  flight: Flight?,
}
  // A rod never sinks into its cam.
  claim not (@height < @surface)

// Starts with the rod resting on the cam at `angle`. The cam must not jam.
pub fn Follower.new(cam: Cam, design: Design, radians_per_second: F64, angle: F64) -> Follower {
  path = cam.path()
  surface = path.radius_at(angle)
  Follower {
    stretches: path.stretches,
    rod: cam.rod,
    friction: design.friction,
    bounce: design.bounce,
    radians_per_second,
    index: path.stretches.partition_point(stretch => stretch.end.angle <= angle),
    angle,
    surface,
    height: surface,
    velocity: 0.0,
    flight: none,
  }
}

// Turns the cam on to `angle`, which is less than 360 and takes `seconds` to reach. Returns the
// torque that this needed from the cam's shaft, in newton millimeters.
pub fn Follower.step(edit self, angle: F64, seconds: F64) -> F64 {
  // The cam can only push, so a rod never falls faster than it would by itself.
  claim not (@height < fallen(old @height, old @velocity, seconds))

  left_at = @angle
  ledge_top = @turn_to(angle)
  stretch = @stretches[@index]
  surface = stretch.radius_at(angle)
  free_height = fallen(@height, @velocity, seconds)
  free_velocity = @velocity - gravity * seconds
  if free_height > surface {
    flight = @flight else Flight { left_at }
    @flight = Flight { ..flight, ledge_top: max(flight.ledge_top, ledge_top) }
    (@surface, @height, @velocity) = (surface, free_height, free_velocity)
    return 0.0
  }

  slope = stretch.slope()
  surface_velocity = slope * @radians_per_second
  hop = if @flight is none {
    none
  } else {
    hop_after(surface_velocity - free_velocity, surface - free_height, @bounce, seconds)
  }

  (@surface, @height, @velocity, @flight) =
    (surface, surface, max(surface_velocity, free_velocity), none)
  if hop is some(made) {
    @height = max(surface, surface + made.gap)
    @velocity = surface_velocity + made.velocity
    @flight = Flight { left_at: angle, rebound: made.peak, ledge_top }
  }

  newtons = @rod.grams * 1e-6 * (@velocity - free_velocity) / seconds
  push = guides.push(@rod, @friction, surface, slope)
  newtons * push.sideways / push.upward * surface
}

fn fallen(height: F64, velocity: F64, seconds: F64) -> F64 {
  height + (velocity - 0.5 * gravity * seconds) * seconds
}

// Returns the top of the highest ledge on the way, or 0 if there's none.
fn Follower.turn_to(edit self, angle: F64) -> F64 {
  var top = 0.0, must_wrap = angle < @angle
  loop {
    stretch = @stretches[@index]
    if stretch.is_ledge() { top = max(top, stretch.start.radius) }
    if not must_wrap and angle < stretch.end.angle { break }
    @index += 1
    if @index == @stretches.size { (@index, must_wrap) = (0, false) }
  }

  @angle = angle
  top
}

// A bounce at the end of the step in which it began, measured from the cam's surface.
data Hop { gap: F64, velocity: F64, peak: F64 }

// A free fall would have ended the step `depth` inside the cam, and closing at `closing`. From
// those we work back to the instant that it landed. Returns none if the rod settles.
fn hop_after(closing: F64, depth: F64, bounce: F64, seconds: F64) -> Hop? {
  if closing <= 0.0 { return none }
  impact = max(closing * closing - 2.0 * gravity * depth, 0.0).sqrt()
  rebound = bounce * impact
  if rebound < settling_speed { return none }

  // The depth can seem to need longer than the step, if the slope changed during it.
  since = min((closing - impact) / gravity, seconds)
  Hop {
    gap: fallen(0.0, rebound, since),
    velocity: rebound - gravity * since,
    peak: rebound * rebound / (2.0 * gravity),
  }
}

pub data Jump { height: F64, left_at: F64 }

// How much higher the rod is than a ledge or a bounce explains. It's none if the rod is on the cam.
pub fn Follower.jump(self) -> Jump? {
  flight = try @flight
  Jump {
    height: @height - flight.rebound - max(@surface, flight.ledge_top),
    left_at: flight.left_at,
  }
}

// The height of the bounce that the rod is in, or 0.
pub fn Follower.rebound(self) -> F64 { @flight?.rebound else 0.0 }
