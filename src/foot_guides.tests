import ./design { Cam }
import ./samples { design_of }
import ./toys { Shod }

fn cam_with(shape: Str, foot: Str, spacing: F64 = 50.0) -> Cam {
  design_of("friction 0\ncam a\n{shape}\nfoot {foot}\nweight 50\nguide-spacing {spacing}").cams[0]
}

fn jams_with(shape: Str, foot: Str, spacing: F64 = 50.0) -> List<Jam> {
  guides.jams_of(cam_with(shape, foot, spacing), 0.3)
}

test "a foot rides over a low wall, and binds on a high one or on its top corner" {
  foot = each("flat 20", "round 20", "roller 20")
  expect jams_with("outline 0:20 90:20 90:20.5 200:20.5", foot) == []
  expect jams_with("outline 0:20 90:20 90:{each(35, 60)} 200:35", foot)
    == [Jam { from: 90.0, to: 90.0, remedy: :no_wall }]
}

test "nothing drags at a roller, so it climbs what a round foot can't" {
  shape = "outline 0:20 40:40 120:40 300:20"
  expect jams_with(shape, "round 8") != [] and jams_with(shape, "roller 8") == []
}

test "a plate that's pushed off center binds in a thin guide" {
  shape = "outline 0:15 60:50 120:50 300:15"
  [jam] = jams_with(shape, "flat 80", spacing: 6.0) else { panic("expected one jam") }
  expect (jam.from.round(), jam.to) == (27.0, 60.0)
  expect jam.remedy is :wider_guides(spacing) and spacing.ceil() == 13.0
}

test "a rod that doesn't have to rise never jams" {
  slit = each("", "0:10 0:20", "90:20 90:10 90:20", "360:20 360:10")
  expect jams_with("outline 0:20 {slit}", each("flat 20", "round 20"), spacing: 0.01) == []
}

// The edge is 10 across, so it meets the level at a radius of the square root of 500.
test "a jam is found however briefly a plate's edge catches a wall" {
  top = (500.0).sqrt()
  expect jams_with("outline 0:20 90:20 90:{top - 1e-9} 200:22", "flat 20") == []
  expect jams_with("outline 0:20 90:20 90:{top + 1e-9} 200:22", "flat 20")
    == [Jam { from: 90.0, to: 90.0, remedy: :no_wall }]
}

// The spike's tip levers the plate hardest when its lead's tangent is 1 / 0.3, partway along a leg.
test "a jam is found however briefly a corner levers too hard" {
  moment = 40.0 * (1.09).sqrt() - 0.3 * 50.0
  limit = 2.0 * moment / (1.0 / 0.3 + 0.3)
  spike = "outline 0:2 90:2 90:40 90:2"
  expect jams_with(spike, "flat 100", limit * (1.0 + 1e-10)) == []
  expect jams_with(spike, "flat 100", limit * (1.0 - 1e-10)).size == 1
}

test "a jam runs on across a hollow, and one that crosses 0 degrees is listed as two" {
  [bridging] = jams_with("outline 0:20 20:20 30:28 34:40 180:40", "round 8") else {
    panic("expected one jam")
  }

  expect bridging.from < 29.0 and bridging.to == 34.0
  [early, late] = jams_with("outline 10:40 180:40 300:20 350:20", "round 4") else {
    panic("expected two jams")
  }

  expect (early.from, early.to, late.to) == (0.0, 10.0, 360.0)
}

// A wide plate is levered one way by friction as the climb starts, and the other way halfway up.
test "the corners of an eccentric don't break up a jam" {
  expect jams_with("eccentric 25 14", each("flat 2", "round 6"), each(3.0, 4.0)).size == 1
  expect jams_with("eccentric 25 14", "flat 60", each(3.0, 4.0)).size == 2
}

type Spacing = Int where 2 <= it <= 60

test "a foot jams just where the model's does" (seed: u64, spacing: Spacing) {
  set_time_limit(120s)
  var toy = toys.any_toy(seed)
  toy.figures[0].guide_spacing = F64(spacing)
  shod = Shod(toy, toys.any_shoe(seed))
  (figure, cam, pair) = (shod.toy.figures[0], shod.cam(), shod.pair)
  found = binds(cam.rod, toy.friction, shod.track())
  jams = find_jams(found)

  // A rod that binds only as its rise ends is just on the limit, and the model sees it as level.
  middles = found
    .filter(bind => bind.from.slope() > 1e-9)
    .map(bind => (bind.from.turn + bind.to.turn) / 2.0)
  for turn in middles + List.filled_by(360, degree => F64(degree) + 0.1234) {
    rest = pair.rest(turn)
    balance = pair.balance(figure, toy.friction, turn, rest)
    if balance.lift.abs() < 1e-4 or 0.0 < balance.slope.abs() < 1e-3 { continue }
    bind = found.first_where(
      bind => (turn - bind.from.turn).floor_mod(360.0) <= bind.to.turn - bind.from.turn
    )
    expect (bind is not none) == (balance.slope > 0.0 and balance.lift < 0.0)
    if bind is some(it) {
      expect (it.remedy is :no_wall) == balance.is_on_wall
      touched = pair.touched(rest)
      expect jams.any(
        jam => (touched - jam.from + 1e-4).floor_mod(360.0) <= jam.to - jam.from + 2e-4
      )
    }
  }
}

test "the advised spacing is just enough" (seed: u64, spacing: Spacing) {
  var toy = toys.any_toy(seed)
  toy.figures[0].guide_spacing = F64(spacing)
  var cam = copy Shod(toy, toys.any_shoe(seed)).cam()
  remedies = guides.jams_of(cam, toy.friction).map(jam => jam.remedy)
  var remedy = remedies.first() else return
  for other in remedies { remedy = guides.stronger(remedy, other) }
  if remedy is :no_wall { return }

  (enough, too_little) = if remedy is :wider_guides(mm) {
    (mm * 1.001, mm * 0.999)
  } else {
    (0.0, 1e9)
  }

  cam.rod.guide_spacing = too_little
  expect not guides.jams_of(cam, toy.friction).is_empty()
  if remedy is :gentler_climb { return }
  cam.rod.guide_spacing = enough
  expect guides.jams_of(cam, toy.friction).is_empty()
}
