import ./foot_model { Shoe }
import ./model { Figure, Toy }
import ./samples { cam_lines, design_of, track_of }
import ./toys { Shod }

fn track_with(shape: Str, foot: Str) -> Track {
  track_of(design_of("friction 0.3\n{cam_lines("a", "{shape}\nfoot {foot}")}").cams[0])
}

const notch = "outline 0:30 100:30 100:24 110:24 110:30"

test "a foot bridges a narrow hollow" {
  (across, up) = (30.0 * (5.0).to_radians().sin(), 30.0 * (5.0).to_radians().cos())
  expect track_with(notch, "flat 12").lowest().is_near(up, 1e-9)
  expect track_with(notch, each("round 6", "roller 6"))
    .lowest()
    .is_near(up + (9.0 - across * across).sqrt() - 3.0, 1e-9)
  expect track_with(notch, "round 1").lowest() == 24.0
}

test "a plate hangs on a ledge's corner until it's clear, and its edge then follows the ledge" {
  track = track_with("outline 0:40 90:40 90:20 180:20", "flat 20")
  expect track.height_at(100.0).is_near(40.0 * (10.0).to_radians().cos(), 1e-9)
  expect track.height_at(110.0).is_near(10.0 / (20.0).to_radians().tan(), 1e-9)
  expect track.height_at(120.0) == 20.0
}

test "a foot meets a spike early, however thin it is" {
  track = track_with("outline 0:20 {each("90", "89.999999")}:20 90:40 90:20", "flat 20")
  expect track.height_at(70.0).is_near(10.0 / (20.0).to_radians().tan(), 1e-5)
  expect track.height_at(80.0).is_near(40.0 * (10.0).to_radians().cos(), 1e-9)
  expect track.height_at(90.0) == 40.0
}

test "a wide plate on an eccentric rises and falls as the disc's center does" {
  track = track_with("eccentric 25 8", "flat 20")
  for degree in 0..360 {
    angle = F64(degree) + 0.3
    expect track.height_at(angle).is_near(25.0 - 8.0 * angle.to_radians().cos(), 1e-3)
  }
}

test "only a plate that's lifted by its edge scrapes" {
  expect track_with("eccentric 25 8", "flat 15.9").scrapes()
  expect not track_with("eccentric 25 8", "flat 16.1").scrapes()
  expect not track_with("eccentric 25 8", "round 2").scrapes()
  expect not track_with("snail 20 34", "flat 20").scrapes()  // Its edge only goes down the ledge.
}

// The wall's top is 15 across and 20 up as it reaches the plate.
test "a wall whose top comes just level with a plate slips under it" {
  angle = each(60, 90, 177, 200)
  wall = "outline 0:20 {angle}:20"
  expect not track_with("{wall} {angle}:25 250:25", "flat 30").scrapes()
  expect track_with("{wall} {angle}:25.001 250:25", "flat 30").scrapes()
}

// How far a foot falls in ledges' drops.
fn drop_of(track: Track) -> F64 {
  track.legs.filter(leg => leg.is_drop()).sum(leg => leg.start().height - leg.end().height)
}

test "a fall on a ledge or its top corner is a drop, up to the ledge's depth" {
  (falls, drop) = each(
    ("90:20", 20.0),
    ("90:39.99 110:25", 0.01),  // The plate hangs on this nick's corner for far longer.
    ("90:39 90:38 91:36 120:20", 4.0),
    ("120:20", 0.0),
  )
  track = track_with("outline 0:40 90:40 {falls} 200:20", "flat 20")
  expect drop_of(track).is_near(drop, 1e-9)
}

// The first of these ledges is 1 mm deep, and the foot falls over 4 mm on its corner.
test "ledges in a row make one, even across 0 degrees" {
  row = each("90:40 90:39 90:20 200:20 330:40", "0:39 0:20 110:20 240:40 360:40 360:39")
  expect drop_of(track_with("outline {row}", "round 10")).is_near(20.0, 1e-9)
  apart = track_with("outline 90:40 90:39 90.01:39 90.01:20 200:20 330:40", "round 10")
  expect drop_of(apart) < 17.0
}

test "a ledge that's bridged excuses only the fall on its own corner" {
  track = track_with(notch, "round 6")
  expect drop_of(track).is_near(30.0 - track.lowest(), 1e-9)
}

fn expect_rests_as_modeled(figure: Figure, shoe: Shoe) {
  shod = Shod(Toy { figures: [figure], friction: 0.3 }, shoe)
  (track, pair) = (shod.track(), shod.pair)
  for at in 1..track.legs.size {
    (before, after) = (track.legs[at - 1].end(), track.legs[at].start())
    expect before.turn.is_near(after.turn, 1e-9) and before.height.is_near(after.height, 1e-6)
  }

  middles = track.legs.map(leg => leg.at(between(leg.from, leg.to, 0.5)).turn.floor_mod(360.0))
  for angle in middles + List.filled_by(120, i => F64(i) * 3.0 + 0.1234) {
    expect track.height_at(angle) >= pair.least_height(angle) - 1e-9
    expect track.height_at(angle).is_near(pair.rest(angle).height, 1e-6)
  }
}

test "a foot rests as low as it can with no part inside the cam" (seed: u64) {
  expect_rests_as_modeled(toys.any_toy(seed).figures[0], toys.any_shoe(seed))
}

type Mark = Int where 0 <= it <= 24
type Radius = Int where 1 <= it <= 12
type Marks = List<(Mark, Radius)> where 1 <= it.size <= 30

// These have walls, spikes and slits with no width at all, and many ties.
test "so it does on a jagged cam" (marks: Marks, is_flipped: Bool, seed: u64) {
  corners = marks
    .sorted_by(mark => mark.0)
    .map(((mark, radius)) => model.Corner { angle: F64(mark * 15), radius: F64(radius * 4) })
  expect_rests_as_modeled(Figure { corners, is_flipped }, toys.any_shoe(seed))
}

// The climb starts on the spike itself, so the plate's edge meets both at once.
test "a spike with no width isn't lost in the climb that starts at its base" {
  corners = model.corners("90:4 90:32 90:28 {each("120:44", "91:33", "90.001:32.5")} 200:44")
  shoe = Shoe { kind: "flat", width: each(0.01, 0.5, 12.0, 40.0) }
  expect_rests_as_modeled(Figure { corners }, shoe)
}

type Cluster = Int where 0 <= it <= 3
type Clusters = List<(Cluster, Radius)> where 4 <= it.size <= 16

test "a foot rests truly where many points share a few angles" (
  marks: Clusters,
  is_flipped: Bool,
  seed: u64,
) {
  corners = marks.sorted_by(mark => mark.0).map(((mark, radius)) => {
    model.Corner { angle: [0.0, 10.0, 40.0, 340.0][mark], radius: F64(radius * 4) }
  })

  expect_rests_as_modeled(Figure { corners, is_flipped }, toys.any_shoe(seed))
}
