// How a rod with a foot moves. The rules are a pointed rod's, but its rest curves between corners,
// so it can be pressed harder than by its weight, or be left behind partway along a stretch.
part of follower

// Where a foot would rest at one instant, and how that's moving.
data Rest { angle: F64, height: F64, velocity: F64 }

fn Follower.rest_at(self, arc: Arc, angle: F64) -> Rest {
  Rest { angle, height: arc.height_at(angle), velocity: arc.slope_at(angle) * @radians_per_second }
}

fn Follower.rest_after(self, arc: Arc, rest: Rest, seconds: F64) -> Rest {
  @rest_at(arc, rest.angle + (@radians_per_second * seconds).to_degrees())
}

fn Follower.rest_acceleration(self, arc: Arc) -> F64 { arc.bend * @radians_per_second.powi(2) }

// Turns the cam along one arc, until `angle` is under the rod.
fn Follower.glide(edit self, arc: Arc, angle: F64, seconds: F64, edit tally: Tally) {
  claim not (@height < fallen(old @height, old @velocity, seconds))
  claim was_only_pushed(old self, self, seconds)

  to = @rest_at(arc, angle)
  pose = @pose_after(arc, to, seconds, edit tally)

  // The cam only pushes, so these limits are for the rounding in a landing's instant.
  free_height = fallen(@height, @velocity, seconds)
  @velocity = max(pose.velocity, @velocity - gravity * seconds)
  (@angle, @surface, @flight) = (angle, to.height, pose.flight)
  @height = max(max(pose.height, free_height), to.height)
}

// A rod that's resting on its cam lands at once, and is knocked up to the cam's speed by that.
fn Follower.pose_after(self, arc: Arc, to: Rest, seconds: F64, edit tally: Tally) -> Pose {
  pull = gravity + @rest_acceleration(arc)
  var rest = Rest { ..@rest_at(arc, @angle), height: @surface }, pose = @pose(), remaining = seconds
  var can_bounce = @height - @surface > touching_gap
  loop {
    landing = next_landing(pose.height - rest.height, pose.velocity - rest.velocity, pull)
    if landing > remaining { return @flown(arc, pose, rest, to, remaining, edit tally) }
    landed = @rest_after(arc, rest, landing)
    if landing > 0.0 { pose = @flown(arc, pose, rest, landed, landing, edit tally) }
    (rest, remaining) = (landed, remaining - landing)

    impact = max(rest.velocity - pose.velocity, 0.0)
    can_bounce = can_bounce and @bounce * impact >= settling_speed
    rebound = if can_bounce { @bounce * impact } else { 0.0 }
    @push_foot(arc, impact + rebound, rest.angle, edit tally)
    pose = Pose { height: rest.height, velocity: rest.velocity + rebound, flight: none }
    if can_bounce {
      pose.flight = Flight { ..take_off(arc, rest), rebound: rebound * rebound / (2.0 * gravity) }
    } else if pull > 0.0 {
      @push_foot(arc, pull * remaining, 0.5 * (rest.angle + to.angle), edit tally)
      return Pose { height: to.height, velocity: to.velocity, flight: none }
    }
  }
}

// How long a rod takes to come down on its rest, which it's `gap` above and leaving at `parting`.
// `pull` draws them together, unless the rest is falling away faster than gravity.
fn next_landing(gap: F64, parting: F64, pull: F64) -> F64 {
  squared_impact = parting * parting + 2.0 * pull * gap
  if parting < 0.0 and squared_impact >= 0.0 {
    return 2.0 * gap / (squared_impact.sqrt() - parting)
  }

  if pull > 0.0 { (parting + squared_impact.sqrt()) / pull } else { F64.infinity() }
}

fn take_off(arc: Arc, rest: Rest) -> Flight {
  Flight { left_at: arc.touched_at(rest.angle), floor: rest.height }
}

// Follows a rod through the air, and counts the highest jump on the way.
fn Follower.flown(
  self,
  arc: Arc,
  pose: Pose,
  from: Rest,
  to: Rest,
  seconds: F64,
  edit tally: Tally,
) -> Pose {
  var flight = pose.flight else take_off(arc, from)
  is_drop = arc.is_drop

  // It's at the end, or when the rod stops rising, or stops gaining on its rest, or that climbs
  // past the floor.
  (top, level) =
    (pose.velocity / gravity, (pose.velocity - from.velocity) / (gravity + @rest_acceleration(arc)))
  passing = next_landing(flight.floor - from.height, -from.velocity, @rest_acceleration(arc))
  for instant in [top, level, passing, seconds] {
    if not (0.0 <= instant <= seconds) { continue }
    surface = if instant == seconds { to.height } else { @rest_after(arc, from, instant).height }
    floor =
      max(surface, flight.floor_after(if is_drop { 0.0 } else { min(surface - from.height, 0.0) }))
    height = fallen(pose.height, pose.velocity, instant) - floor - flight.rebound
    if height > tally.jump.height { tally.jump = Jump { height, left_at: flight.left_at } }
  }

  tally.rebound = max(tally.rebound, flight.rebound)
  change = min(to.height - from.height, 0.0)
  flight.floor = max(flight.floor_after(if is_drop { 0.0 } else { change }), to.height)
  flight.allowance = max(flight.allowance + if is_drop { -change } else { change }, 0.0)
  Pose {
    height: fallen(pose.height, pose.velocity, seconds),
    velocity: pose.velocity - gravity * seconds,
    flight,
  }
}

// Counts the torque that adds `gain` to the rod's velocity.
fn Follower.push_foot(self, arc: Arc, gain: F64, angle: F64, edit tally: Tally) {
  impulse = @rod.grams * 1e-6 * gain * arc.leverage_at(angle)
  if impulse > 0.0 { tally.needed += impulse } else { tally.given_back -= impulse }
}
