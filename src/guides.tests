import ./outline { Point }
import ./samples { cam_lines, design_of }
import ./toys

type Millimeters = Int where 5 <= it <= 80
type Percent = Int where 1 <= it <= 80
type Steepness = Int where 1 <= it <= 85

fn jams_with(details: Str) -> List<Jam> {
  sample = design_of("friction 0.3\ngear crank 10 drives back 10\n{cam_lines("a", details)}")
  jams_of(sample.cams[0], sample.friction)
}

fn climb(radius: F64, degrees: Int) -> Stretch {
  rise = radius * F64(degrees).to_radians().tan() * (1.0).to_radians()
  Stretch { start: Point { angle: 0.0, radius }, end: Point { angle: 1.0, radius: radius + rise } }
}

expect jams_with("snail 20 35") == []
expect jams_with("eccentric 25 8") == []
expect jams_with("outline 0:20 90:20 90:30") == [Jam { from: 90.0, to: 90.0, remedy: :no_wall }]

test "a snail jams if it turns backward, unless it's flipped" {
  expect jams_with("snail 20 35\non back") == [Jam { from: 0.0, to: 0.0, remedy: :no_wall }]
  expect jams_with("snail 20 35\nflipped") == [Jam { from: 0.0, to: 0.0, remedy: :no_wall }]
  expect jams_with("snail 20 35\non back\nflipped") == []
}

test "a climb that's far shorter than a step still jams" {
  expect jams_with("outline 0:20 100:20 100.001:20.01")
    == [Jam { from: 100.0, to: 100.001, remedy: :gentler_climb }]
}

test "neighboring stretches make one jam, with a remedy for both" {
  expect jams_with("outline 0:20 20:28 22:35 180:35")
    == [Jam { from: 0.0, to: 22.0, remedy: :gentler_climb }]
}

// The textbook limit for a pointed follower, from a balance of forces and moments on the rod.
test "a rod binds at the textbook's pressure angle" (
  overhang: Millimeters,
  spacing: Millimeters,
  percent: Percent,
  degrees: Steepness,
) {
  friction = F64(percent) / 100.0
  rod = Rod { grams: 50.0, guide_spacing: F64(spacing), guide_height: 20.0 + F64(overhang) }
  limit = (F64(spacing) / (friction * F64(2 * overhang + spacing))).atan() - friction.atan()
  if limit.to_degrees().is_near(F64(degrees), 1e-6) { return }
  expect binds(rod, friction, climb(20.0, degrees)) == (F64(degrees) > limit.to_degrees())
}

test "the advised spacing is just enough" (overhang: Millimeters, degrees: Steepness) {
  rod = Rod { grams: 50.0, guide_spacing: 10.0, guide_height: 20.0 + F64(overhang) }
  stretch = climb(20.0, degrees)
  if remedy(rod, 0.3, stretch) is :wider_guides(spacing) {
    expect not binds(Rod { ..rod, guide_spacing: spacing * 1.001 }, 0.3, stretch)
    expect binds(Rod { ..rod, guide_spacing: spacing * 0.999 }, 0.3, stretch)
  } else {
    expect binds(Rod { ..rod, guide_spacing: 1e9 }, 0.3, stretch)
  }
}

test "a cam jams just when the model's does, whichever way it turns and faces" (seed: u64) {
  var toy = toys.any_toy(seed)
  for _ in 0..2 {
    for index, cam in design_of(toy.file()).cams {
      expect jams_of(cam, toy.friction).is_empty() == not toy.jams(toy.figures[index])
    }

    for edit figure in toy.figures { figure.is_flipped = not figure.is_flipped }
  }
}
