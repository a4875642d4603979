// The shape of a cam. Angles are in degrees, and lengths are in millimeters.

pub data Point { angle: F64, radius: F64 }

// A part of the edge along which the radius changes evenly. If it starts and ends at one angle,
// it's a vertical step.
pub data Stretch { start: Point, end: Point }

// The stretches run from 0 to 360 degrees, and each starts where the one before it ends.
pub type Outline {
  pub readonly stretches: List<Stretch>,
  is_cut: Bool,  // The last stretch and the first were drawn as one, with no point at 0.
}

// A fall that's steeper than this many degrees is a ledge, which the rod is meant to drop off.
const ledge_steepness = 60.0

pub fn Stretch.rise(self) -> F64 { @end.radius - @start.radius }

pub fn Stretch.is_vertical(self) -> Bool { @end.angle == @start.angle }

// The change in radius for each radian. A vertical step's is infinite.
pub fn Stretch.slope(self) -> F64 { @rise() / (@end.angle - @start.angle).to_radians() }

pub fn Stretch.radius_at(self, angle: F64) -> F64 {
  @start.radius + @rise() * (angle - @start.angle) / (@end.angle - @start.angle)
}

// The angle in radians by which it climbs away from a circle about the shaft.
pub fn Stretch.tilt_at(self, radius: F64) -> F64 {
  @rise().atan2(radius * (@end.angle - @start.angle).to_radians())
}

pub fn Stretch.is_ledge(self) -> Bool {
  -@slope() / @start.radius > ledge_steepness.to_radians().tan()
}

// Joins the points in order, and the last to the first. Their angles must be from 0 to 360, and
// must never decrease.
pub fn Outline.new(points: [Point]) -> Outline {
  require points.size > 0

  first = points[0]
  last = points[points.size - 1]
  closing = Stretch { start: last, end: Point { ..first, angle: first.angle + 360.0 } }

  // A point that's at 0 is used as it is, since a rounding error there would make a tiny wall.
  seam = if first.angle == 0.0 { first.radius } else { closing.radius_at(360.0) }
  var ring: List<Point> = [Point { angle: 0.0, radius: seam }]
  ring.extend(points)
  ring.push(Point { angle: 360.0, radius: seam })
  ring.dedup()
  Outline {
    stretches: List.filled_by(ring.size - 1, i => Stretch { start: ring[i], end: ring[i + 1] }),
    is_cut: first.angle > 0.0 and last.angle < 360.0,
  }
}

// A round disc whose hole is `offset` from its center. It's lowest at 0 degrees.
pub fn eccentric(radius: F64, offset: F64) -> Outline {
  Outline(List.filled_by(360, degree => {
    angle = F64(degree).to_radians()
    across = offset * angle.sin()
    Point {
      angle: F64(degree),
      radius: (radius * radius - across * across).sqrt() - offset * angle.cos(),
    }
  }))
}

// A cam that climbs evenly from `low` to `high` and drops back, `ledges` times in a turn.
pub fn snail(low: F64, high: F64, ledges: Int) -> Outline {
  require ledges >= 1

  var points = List<Point>()
  for ledge in 0..ledges {
    points.push(Point { angle: 360.0 * F64(ledge) / F64(ledges), radius: low })
    points.push(Point { angle: 360.0 * F64(ledge + 1) / F64(ledges), radius: high })
  }

  Outline(points)
}

// The same cam seen from its other face, which is also how it meets the rod if it turns backward.
pub fn Outline.mirrored(self) -> Outline {
  Outline { ..self, stretches: @stretches.reversed().map(stretch => stretch.mirrored()) }
}

pub fn Stretch.mirrored(self) -> Stretch {
  Stretch { start: @end.mirrored(), end: @start.mirrored() }
}

fn Point.mirrored(self) -> Point { Point { ..self, angle: 360.0 - @angle } }

// A fall is judged at its top, which for one that's cut at 0 degrees is in the last stretch.
pub fn Outline.is_ledge(self, index: Int) -> Bool {
  @stretches[if index == 0 and @is_cut { @stretches.size - 1 } else { index }].is_ledge()
}

pub fn Outline.lowest(self) -> F64 {
  @stretches.map(stretch => stretch.start.radius).min() else panic("an outline has stretches")
}

pub fn Outline.highest(self) -> F64 {
  @stretches.map(stretch => stretch.start.radius).max() else panic("an outline has stretches")
}
