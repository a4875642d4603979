// Makes up toys for tests, from a seed. trial.tests names some seeds, which a change here would
// turn into other toys.
import random
import ./design { Cam, Design }
import ./foot_model { Pair, Shoe }
import ./model { Corner, Figure, Toy }
import ./samples { design_of }
import ./track { Track }

const gear_trains: List<List<(Int, Int)>> = [
  [],
  [],
  [(20, 20)],
  [(12, 24)],
  [(30, 15)],
  [(20, 30)],
  [(36, 12)],
  [(10, 20), (30, 10)],
]

pub fn pick<T: Copy>(edit rng: random.Rng, choices: [T]) -> T { choices[rng.below(choices.size)] }

// It has flats, climbs, gentle and steep falls, and ledges. Some are shorter than a step, and some
// climbs jam. Its corners are at whole degrees, or anywhere between.
fn any_outline(edit rng: random.Rng) -> List<Corner> {
  var corners: List<Corner> = [Corner { angle: F64(rng.below(4)) * 1.13, radius: 25.0 }]
  while corners[corners.size - 1].angle < 220.0 {
    last = corners[corners.size - 1]
    span = pick(edit rng, [0.0, 0.17, 2.0, 7.31, 20.0, 33.77, 60.0])
    grade = pick(edit rng, [0.0, 0.0, 0.2, 0.45, 0.7, -0.2, -0.8, -1.5, -3.0])
    rise = if span == 0.0 { -8.0 * rng.float() } else { last.radius * grade * span.to_radians() }
    corners.push(Corner {
      angle: (last.angle + span).round_to(2),
      radius: (last.radius + rise).clamp(15.0, 40.0).round_to(3),
    })
  }

  corners.dedup()
  corners
}

// Most are put on the right way round for their shaft.
pub fn any_figure(edit rng: random.Rng) -> Figure {
  var figure = Figure {
    corners: any_outline(edit rng),
    teeth: pick(edit rng, gear_trains),
    is_flipped: rng.below(2) == 0,
    rotation: rng.below(360),
    grams: F64(10 + rng.below(190)),
    guide_spacing: F64(25 + rng.below(60)),
    guide_height: F64(41 + rng.below(15)),
  }

  if not figure.marks_count_up() and rng.below(8) > 0 {
    figure.corners = figure.corners.reversed()
      .map(corner => Corner { ..corner, angle: (360.0 - corner.angle).round_to(2) })
  }

  figure
}

pub fn any_toy(seed: u64) -> Toy {
  var rng = random.new(seed), figures = List<Figure>()
  for _ in 0..1 + rng.below(3) { figures.push(any_figure(edit rng)) }
  Toy {
    figures,
    friction: pick(edit rng, [0.0, 0.2, 0.3, 0.4]),
    bounce: pick(edit rng, [0.0, 0.3, 0.6]),
    handle: F64(30 + rng.below(40)),
  }
}

pub fn any_shoe(seed: u64) -> Shoe {
  var rng = random.new(~seed)
  Shoe {
    kind: pick(edit rng, ["flat", "flat", "round", "roller"]),
    width: pick(edit rng, [0.5, 3.0, 6.0, 12.0, 24.0, 40.0, 100.0]),
  }
}

// A toy of one figure with a foot, as the models see it and as the program reads it.
pub data Shod { toy: Toy, pair: Pair, design: Design }

// Keeps just the toy's first figure, and raises its guide if the foot needs that.
pub fn Shod.new(toy: Toy, shoe: Shoe) -> Shod {
  alone = Toy { ..toy, figures: [shoe.make_room(toy.figures[0])] }
  Shod {
    toy: alone,
    pair: Pair(alone.figures[0], shoe),
    design: design_of(alone.file() + shoe.line()),
  }
}

pub fn Shod.cam(self) -> read Cam { @design.cams[0] }

pub fn Shod.track(self) -> Track { samples.track_of(@cam()) }

pub fn any_shod(seed: u64) -> Shod { Shod(any_toy(seed), any_shoe(seed)) }
