import ./rig { Rig }
import ./samples { cam_lines, design_of }
import ./view { first_turn }

// This lifts for 40 degrees, and then lets the rod down gently.
const lift = "outline 0:20 40:28 80:28 200:20"

fn proposals_for(text: Str) -> [List<Degrees>; 2] {
  sample = design_of("friction 0.2\n{text}")
  proposals(sample, trial.run(Rig(sample), 15, first_turn))
}

fn degrees_apart(a: Int, b: Int) -> Int { min((a - b).floor_mod(360), (b - a).floor_mod(360)) }

test "four lifts that come at once are all separated" {
  [single, all] = proposals_for(["a", "b", "c", "d"].map(name => cam_lines(name, lift)).join(""))
  expect single.count(notch => notch != 0) == 1
  for a in 0..4 {
    for b in 0..a { expect degrees_apart(all[a], all[b]) >= 40 }
  }
}

test "nothing moves if there's nothing to move it against" {
  expect proposals_for(cam_lines("a", lift)) == [[0], [0]]
  expect proposals_for("{cam_lines("a", lift)}{cam_lines("b", lift)}together a b")
    == [[0, 0], [0, 0]]
}

test "loose lifts are separated from each other and from a glued one, which stays put" {
  glued = each(0..4)
  cams = List.filled_by(4, i => cam_lines("c{i}", if i == glued { "{lift}\nglued" } else { lift }))
  [single, all] = proposals_for(cams.join(""))
  expect single[glued] == 0 and all[glued] == 0
  expect single.count(notch => notch != 0) == 1
  for a in 0..4 {
    for b in 0..a { expect degrees_apart(all[a], all[b]) >= 40 }
  }
}

test "a heavy lift is placed around a lighter one that's glued" {
  sample = design_of("friction 0.2\n{cam_lines("a", lift, 200)}{cam_lines("b", "{lift}\nglued")}")
  groups = groups_of(sample, trial.run(Rig(sample), 15, first_turn))
  notches = placed_heaviest_first(groups).notches(sample)
  expect notches[1] == 0 and degrees_apart(notches[0], 0) >= 40
}
