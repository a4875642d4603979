import ./samples { cam_lines, design_of }
import ./view { first_turn }

test "the sweep finds the effort of a full run for each move, and drops just those over its limit" {
  set_time_limit(120s)
  cams = cam_lines("a", "snail 20 35\non next\nflipped\nrotation 271", 200)
    + cam_lines("b", "snail 20 30 2\nfoot round 6", 100)
    + cam_lines("c", "snail 20 28 3\nrotation 3")
  (gear, group, count) =
    each(("12 drives next 24", "together b c", 142), ("30 drives next 20", "together a c", 430))
  sample = design_of("friction 0.3\ngear crank {gear}\n{cams}{group}")
  run = trial.run(Rig(sample), 30, first_turn)
  moves = moves_under(Rig(sample), run, F64.infinity())
  expect moves.size == count and moves.map(move => move.least_effort).is_sorted()
  for move in moves {
    moved = timing.retime(sample, move.notches(sample)).design
    expect trial.run(Rig(moved), 30, first_turn).peak?.effort.is_near(move.least_effort, 1e-9)
      == true
  }

  limit = moves[count / 2].least_effort
  expect moves_under(Rig(sample), run, limit) == moves.filter(move => move.least_effort < limit)
}
