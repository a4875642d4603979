type Degree = Int where 0 <= it <= 360
type Radius = Int where 1 <= it <= 50
type Marks = List<(Degree, Radius)> where it.size > 0

fn outline_of(marks: [(Degree, Radius)]) -> Outline {
  Outline(marks.map(((angle, radius)) => Point { angle: F64(angle), radius: F64(radius) }))
}

// The radius just past `angle`, which must be at least 0 and less than 360.
fn Outline.radius_at(self, angle: F64) -> F64 {
  @stretches[@stretches.partition_point(stretch => stretch.end.angle <= angle)].radius_at(angle)
}

expect outline_of([(90, 20)]).radius_at(10.0) == 20.0
expect outline_of([(90, 20), (270, 40)]).radius_at(180.0) == 30.0
expect outline_of([(90, 20), (270, 40)]).radius_at(0.0) == 30.0
expect outline_of([(0, 20), (360, 40)]) == snail(20.0, 40.0, 1)
expect snail(20.0, 40.0, 3).radius_at(180.0) == 30.0
expect snail(20.0, 40.0, 3).stretches.count(stretch => stretch.is_ledge()) == 3
expect snail(20.0, 40.0, 1).mirrored().radius_at(90.0) == 35.0
expect not snail(20.0, 40.0, 1).mirrored().stretches.any(stretch => stretch.is_ledge())

test "a steep fall is a ledge, and a gentle one isn't" {
  expect outline_of([(0, 40), (10, 20)]).stretches[0].is_ledge()
  expect not outline_of([(0, 40), (30, 20)]).stretches[0].is_ledge()
}

test "an eccentric is a circle around a point beside its hole" {
  disc = eccentric(25.0, 8.0)
  expect (disc.lowest(), disc.highest()) == (17.0, 33.0)
  for stretch in disc.stretches {
    Point { angle, radius } = stretch.start
    (x, y) = (radius * angle.to_radians().cos(), radius * angle.to_radians().sin())
    expect (x + 8.0).hypot(y).is_near(25.0, 1e-9)
  }
}

test "the stretches go all the way around with no gap" (marks: Marks, is_mirrored: Bool) {
  drawn = outline_of(marks.sorted_by(mark => mark.0))
  stretches = (if is_mirrored { drawn.mirrored() } else { drawn }).stretches
  (first, last) = (stretches[0].start, stretches[stretches.size - 1].end)
  expect (first.angle, last.angle, first.radius) == (0.0, 360.0, last.radius)
  expect stretches.all(stretch => stretch.start.angle <= stretch.end.angle)
  for i in 1..stretches.size { expect stretches[i - 1].end == stretches[i].start }
}

test "closing an outline makes no step of its own" (first: Radius, last: Radius, angle: Degree) {
  if angle == 0 or angle == 360 { return }
  points = [
    Point { angle: 0.0, radius: F64(first) / 7.0 },
    Point { angle: F64(angle), radius: F64(last) / 7.0 },
  ]
  expect not Outline(points).stretches.any(stretch => stretch.is_vertical())
}
