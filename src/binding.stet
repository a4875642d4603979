// When a rod binds, for claims to use. It's in terms of the cam as its maker drew it, and must call
// nothing of the code's, or one slip would change both sides of a claim.
//
// This is the textbook's balance for a pointed rod, at the bottom of a climb. Within a
// ten-thousandth of the limit it says neither that a rod binds nor that it passes, and rounding may
// decide. Nor does it say either of a rod with a foot.
import ./design { Cam, Rod }
import ./outline { Stretch }

// A part of the edge as the rod meets it: from one radius to another, over `span` degrees.
pub spec data Climb { bottom: F64, top: F64, span: F64 }

// Each pair of gears, and flipping the cam, turns the order of its marks around.
pub spec fn as_met(cam: Cam, drawn: Stretch) -> Climb {
  span = drawn.end.angle - drawn.start.angle
  reversals = cam.shaft.meshes.size + if cam.is_flipped { 1 } else { 0 }
  if reversals % 2 == 0 {
    Climb { bottom: drawn.start.radius, top: drawn.end.radius, span }
  } else {
    Climb { bottom: drawn.end.radius, top: drawn.start.radius, span }
  }
}

// The rise for each radian.
pub spec fn steepness(climb: Climb) -> F64 {
  (climb.top - climb.bottom) / climb.span * 57.29577951308232
}

// The part of a push that would lift the rod, and the part that friction takes, on a common scale.
pub spec fn lift(rod: Rod, radius: F64) -> F64 { rod.guide_spacing * radius }

pub spec fn loss(rod: Rod, friction: F64, radius: F64, slope: F64) -> F64 {
  both_guides = 2.0 * (rod.guide_height - radius) + rod.guide_spacing
  friction * both_guides * (slope + friction * radius) + rod.guide_spacing * friction * slope
}

// These ranges are wider than those of a design file.
pub fn is_in_range(rod: Rod, friction: F64, stretch: Stretch) -> Bool {
  (start, end) = (stretch.start, stretch.end)
  0.0 <= friction <= 2.0
    and 0.001 <= rod.guide_spacing <= 1e5
    and 0.001 <= start.radius <= rod.guide_height <= 1e5
    and 0.001 <= end.radius <= rod.guide_height
    and 0.0 <= start.angle <= end.angle <= 360.0
    and (end.angle == start.angle or end.angle - start.angle >= 1e-7)
    and (end.radius == start.radius
      or end.radius - start.radius >= 1e-20
      or start.radius - end.radius >= 1e-20)
}

pub spec fn must_jam(cam: Cam, friction: F64) -> Bool {
  cam.rod.foot is none and any drawn in cam.outline.stretches { must_bind(cam, friction, drawn) }
}

pub spec fn must_bind(cam: Cam, friction: F64, drawn: Stretch) -> Bool {
  climb = as_met(cam, drawn)
  is_in_range(cam.rod, friction, drawn)
    and climb.top > climb.bottom
    and (climb.span == 0.0
      or loss(cam.rod, friction, climb.bottom, steepness(climb))
        >= 1.0001 * lift(cam.rod, climb.bottom))
}

pub spec fn must_run_freely(cam: Cam, friction: F64) -> Bool {
  cam.rod.foot is none and every drawn in cam.outline.stretches { must_pass(cam, friction, drawn) }
}

pub spec fn must_pass(cam: Cam, friction: F64, drawn: Stretch) -> Bool {
  climb = as_met(cam, drawn)
  is_in_range(cam.rod, friction, drawn)
    and (climb.top <= climb.bottom
      or (climb.span > 0.0
        and loss(cam.rod, friction, climb.bottom, steepness(climb))
          <= 0.9999 * lift(cam.rod, climb.bottom)))
}
