// A design that's ready to be tested, with each cam's facts worked out once.
import parallel
import ./binding
import ./design { Cam, Design }
import ./follower { Course }
import ./guides { Jamming }
import ./route { Route }
import ./timing

// What's true of a cam and its rod at any rotation or speed.
pub type Survey {
  pub readonly route: Route,
  pub readonly jamming: Jamming,
  pub readonly course: Course?,  // none if the rod jams
}

fn Survey.new(cam: Cam, friction: F64) -> Survey {
  claim result.is_of(cam, friction)

  route = Route(cam)
  jamming = guides.jamming_on(route, cam, friction)
  course = if jamming.jams.is_empty() { Course(route, cam.rod, friction) } else { none }
  Survey { route, jamming, course }
}

pub fn Survey.jams(self) -> Bool { not @jamming.jams.is_empty() }

// Nothing in it is stale for this cam, and it says that the rod jams just when it does.
pub spec fn Survey.is_of(self, cam: Cam, friction: F64) -> Bool {
  @route.is_of(cam)
    and (if @course is some(course) { identical(course, Course(@route, cam.rod, friction)) })
    and @jams() == (@course is none)
    and @jams() == not guides.runs_freely(cam, friction)
    and (if binding.must_jam(cam, friction) { @jams() })
    and if binding.must_run_freely(cam, friction) { not @jams() }
}

// Every rotation of a design shares its surveys.
pub type Rig { pub readonly design: read Design, pub readonly surveys: Frozen<List<Survey>> }
  claim @surveys.size == @design.cams.size
    and every i, cam in @design.cams { @surveys[i].is_of(cam, @design.friction) }

pub fn Rig.new(design: Design) -> Rig {
  claim identical(result.design, design)

  surveys = parallel.map(design.cams, cam => Survey(cam, design.friction))
  Rig { design, surveys: Frozen.of(surveys) }
}

// The same cams, at the rotations that they have in `moved`.
pub fn Rig.rotated(self, moved: Design) -> Rig {
  proved require timing.only_rotates(@design, moved)
  claim identical(result.design, moved)

  Rig { design: moved, surveys: @surveys }
}
