// How a cam's push is shared between lifting a rod and pressing it against its guides.
//
// The edge pushes the tip square to its slope, and friction drags the tip along. The sideways part
// of that levers the rod against both guides, and their friction resists the lift. If it's as large
// as the upward part, pushing harder doesn't help, and the rod binds whatever its weight or speed.
// That's for a pointed rod, and foot_guides.stet has the same for one with a foot.
part proofs/jams

import ./binding
import ./design { Cam, Rod }
import ./foot_guides
import ./outline { Stretch }
import ./route { Route }
import ./track { Track }

// The parts of the cam's push, on a common scale. `upward` is what's left after the guides'
// friction.
pub data Push { sideways: F64, upward: F64 }

// `slope` is the change in radius for each radian.
pub fn push(rod: Rod, friction: F64, radius: F64, slope: F64) -> Push {
  grade = slope / radius
  sideways = grade + friction
  leverage = 1.0 + 2.0 * (rod.guide_height - radius) / rod.guide_spacing

  // The guides resist a rod's rise, and help to hold up one that's sinking.
  drag = friction * leverage * sideways.abs()
  resistance = if slope > 0.0 { drag } else if slope < 0.0 { -drag } else { 0.0 }
  Push { sideways, upward: 1.0 - friction * grade - resistance }
}

// A climb is hardest at its bottom, where the edge is steepest and the tip is furthest from the
// guides.
pub fn binds(rod: Rod, friction: F64, stretch: Stretch) -> Bool {
  stretch.rise() > 0.0
    and (stretch.is_vertical()
      or push(rod, friction, stretch.start.radius, stretch.slope()).upward <= 0.0)
}

// What would let a rod climb a stretch where it binds.
pub type Remedy =
  | wider_guides(F64)  // more than this many millimeters apart
  | gentler_climb
  | no_wall

// A run of stretches where a rod binds. The angles are along the cam's path.
pub data Jam { from: F64, to: F64, remedy: Remedy }

// This looks at the outline itself, so no stretch can slip between two steps of a simulation.
pub fn find_jams(rod: Rod, friction: F64, stretches: [Stretch]) -> List<Jam> {
  claim result.is_empty() == not stretches.any(stretch => binds(rod, friction, stretch))

  var jams = List<Jam>()
  for stretch in stretches {
    if not binds(rod, friction, stretch) { continue }
    var jam = Jam {
      from: stretch.start.angle,
      to: stretch.end.angle,
      remedy: remedy(rod, friction, stretch),
    }

    if jams.last() is some(before) and before.to == jam.from {
      jam = Jam { from: before.from, to: jam.to, remedy: stronger(before.remedy, jam.remedy) }
      _ = jams.pop()
    }

    jams.push(jam)
  }

  jams
}

// `stretches` are just the parts of the cam's path where the rod binds, which the jams join up.
pub data Jamming { jams: List<Jam>, stretches: List<Stretch> }

pub spec fn runs_freely(cam: Cam, friction: F64) -> Bool {
  match cam.rod.foot {
    some(foot) => foot_guides.binds(cam.rod, friction, Track(cam.path(), foot)).is_empty()
    none => every stretch in cam.path().stretches { not binds(cam.rod, friction, stretch) }
  }
}

// For a cam whose route hasn't been worked out.
pub fn jams_of(cam: Cam, friction: F64) -> List<Jam> {
  claim result.is_empty() == runs_freely(cam, friction)

  jamming_on(Route(cam), cam, friction).jams
}

pub fn jamming_on(route: Route, cam: Cam, friction: F64) -> Jamming {
  proved require route.is_of(cam)
  claim result.jams.is_empty() == runs_freely(cam, friction)
  claim if binding.must_jam(cam, friction) { not result.jams.is_empty() }
  claim if binding.must_run_freely(cam, friction) { result.jams.is_empty() }

  path = match route {
    :pointed(outline) => outline.stretches
    :footed(_, track) => return foot_guides.jamming(cam.rod, friction, track)
  }

  spec drawn = cam.outline.stretches
  prove every i in 0..drawn.size {
    spec met = path[if cam.is_reversed() { drawn.size - 1 - i } else { i }]
    (if binding.must_bind(cam, friction, drawn[i]) { binds(cam.rod, friction, met) })
      and (if binding.must_pass(cam, friction, drawn[i]) { not binds(cam.rod, friction, met) })
  } by {
    binds_as_drawn(cam, friction, drawn[i])
  }

  prove every i in 0..drawn.size {
    if binding.must_pass(
      cam,
      friction,
      drawn[if cam.is_reversed() { drawn.size - 1 - i } else { i }],
    ) {
      not binds(cam.rod, friction, path[i])
    }
  }

  Jamming {
    jams: find_jams(cam.rod, friction, path),
    stretches: path.filter(stretch => binds(cam.rod, friction, stretch)),
  }
}

// Solves `push` for the spacing that leaves nothing upward.
fn remedy(rod: Rod, friction: F64, stretch: Stretch) -> Remedy {
  if stretch.is_vertical() { return :no_wall }
  grade = stretch.slope() / stretch.start.radius
  leverage = (1.0 - friction * grade) / (friction * (grade + friction))
  if not (leverage > 1.0) { return :gentler_climb }
  :wider_guides(2.0 * (rod.guide_height - stretch.start.radius) / (leverage - 1.0))
}

pub fn stronger(first: Remedy, second: Remedy) -> Remedy {
  match (first, second) {
    (:no_wall, _) | (_, :no_wall) => :no_wall
    (:gentler_climb, _) | (_, :gentler_climb) => :gentler_climb
    (:wider_guides(a), :wider_guides(b)) => :wider_guides(max(a, b))
  }
}
