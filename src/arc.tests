import ./foot_model { Shoe }
import ./model { Figure, Toy }
import ./toys { Shod }

// How far an arc is above a height, measured square to the surface of a cam that's up to 40 mm
// high.
fn clearance(arc: Arc, turn: F64, height: F64) -> F64 {
  (arc.height_at(turn) - height) / (1.0).hypot(arc.slope_at(turn) / 40.0)
}

fn expect_arcs_to_fit(figure: Figure, shoe: Shoe) {
  shod = Shod(Toy { figures: [figure], friction: 0.0 }, shoe)
  (cam, pair) = (shod.cam(), shod.pair)
  track = shod.track()
  arcs = arcs_of(track, cam.rod, 0.0)
  expect (arcs[0].stretch().start.angle, arcs[arcs.size - 1].stretch().end.angle) == (0.0, 360.0)

  for at, arc in arcs {
    Stretch { start, end } = arc.stretch()
    expect start.angle < end.angle and (at == 0 or arcs[at - 1].end.turn == start.angle)
    turn = between(start.angle, end.angle, [0.21, 0.5, 0.79][at % 3])
    expect -1e-8 <= clearance(arc, turn, track.height_at(turn)) <= 1e-5

    // With no friction, all the work on the cam goes into the rod. An instant isn't cut any
    // finer, so its leverage is only known to be between those at its ends.
    (slope, leverage) = (arc.slope_at(turn), arc.leverage_at(turn))
    if arc.end.turn - arc.start.turn < 1e-7 {
      expect (leverage - arc.start.load.torque) * (leverage - arc.end.load.torque) <= 0.0
    } else {
      expect leverage.is_near(slope, 0.001 * (50.0 + slope.abs()))
    }
  }

  for at in 0..arcs.size by 37 {
    turn = between(arcs[at].stretch().start.angle, arcs[at].stretch().end.angle, 0.4)
    expect clearance(arcs[at], turn, pair.least_height(turn)) >= -1e-8
  }
}

test "arcs cover the turn, and keep a foot just out of its cam" (seed: u64) {
  set_time_limit(120s)
  expect_arcs_to_fit(toys.any_toy(seed).figures[0], toys.any_shoe(seed))
}

test "so they do on spikes, slits and walls, wherever the cam is highest" {
  corners =
    model.corners(each("0:20", "0:20 360:40", "0:20 0:40 0:20", "10:20 10:40 10:5 10:30 99.9:40"))
  shoe = Shoe { kind: each("flat", "round"), width: each(0.01, 12.0, 10_000.0) }
  expect_arcs_to_fit(Figure { corners, is_flipped: each(false, true) }, shoe)
}
