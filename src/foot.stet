// The foot at the lower end of a rod, and how it touches one point of a cam. Lengths are in
// millimeters.
//
// A tilt is the angle in radians by which a cam's edge climbs away from a circle about its shaft.
import ./outline { Point }

// A level plate, a half circle, or a wheel that turns freely.
pub type Kind = flat | round | roller

// It's centered on its rod.
pub data Foot { kind: Kind, width: F64 }

// A moment at which a foot touches a point of its cam's path.
pub data Contact {
  point: Point,
  turn: F64,    // the angle that's under the rod, in degrees
  height: F64,  // of the foot's lowest part
  across: F64,  // from the rod to the point, toward the side that the cam comes from
  up: F64,      // from the shaft to the point
  grade: F64,   // how steeply the surface climbs from the level, where they touch
}

// The change in the foot's height for each radian.
pub fn Contact.slope(self) -> F64 { @across + @up * @grade }

pub fn Foot.half_width(self) -> F64 { @width / 2.0 }

// From its lowest part to its highest. A design doesn't say how thick a plate is.
pub fn Foot.height(self) -> F64 {
  match @kind {
    :flat => 0.0
    :round => @half_width()
    :roller => @width
  }
}

// The nearest tilt that the foot can lie against at this radius. A plate meets a steeper one with
// its edge.
pub fn Foot.facing(self, radius: F64, tilt: F64) -> F64 {
  if @kind is not :flat or radius * tilt.sin().abs() <= @half_width() { return tilt }
  (@half_width() / radius).asin().copysign(tilt)
}

// The one moment at which the foot can rest on a point where the edge has this tilt. The rest of
// the cam may be in the way.
pub fn Foot.contact(self, point: Point, tilt: F64) -> Contact {
  (radius, half) = (point.radius, @half_width())

  // The point is `lead` radians short of the top, which takes as much off the surface's incline.
  incline = match @kind {
    :flat => tilt - @facing(radius, tilt)
    :round | :roller => (radius * tilt.sin()).atan2(half + radius * tilt.cos())
  }

  lead = if @kind is :flat { @facing(radius, tilt) } else { tilt - incline }
  up = radius * lead.cos()
  bulge = if @kind is :flat { 0.0 } else { @width * (incline / 2.0).sin().powi(2) }
  Contact {
    point,
    turn: point.angle - lead.to_degrees(),
    height: up - bulge,
    across: radius * lead.sin(),
    up,
    grade: incline.tan(),
  }
}
