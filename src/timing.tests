import ./rig { Rig }
import ./samples { cam_lines, design_of }
import ./trial
import ./view { Turns, first_turn }

fn geared_pair(driver: Int, driven: Int) -> Design {
  design_of("""
    friction 0.1
    gear crank {driver} drives next {driven}
    {cam_lines("a", "eccentric 25 8\nrotation 350")}
    {cam_lines("b", "eccentric 25 8\non next")}
    {cam_lines("free", "eccentric 25 8")}
    together a b
    """)
}

test "a cam that's three times as fast is rotated three times as far" {
  moved = retime(geared_pair(12, 36), [10, 0, 7])
  expect moved.advances == [30, 10, 7]
  expect moved.design.cams.map(cam => cam.rotation) == [20, 10, 7]
}

test "the two figures do just what they did before, only sooner" {
  sample = geared_pair(20, 30)
  moved = retime(sample, [120, 0, 0])  // This is a whole turn of the crank.
  before = trial.run(Rig(sample), 60, Turns { first: 2, last: 2 })
  after = trial.run(Rig(moved.design), 60, first_turn)
  for rod in 0..2 {
    for column, span in before.rods[rod].heights {
      expect span.high.is_near(after.rods[rod].heights[column].high, 1e-6)
    }
  }
}
