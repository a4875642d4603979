type Teeth = Int where 1 <= it <= 24

fn ratio(shaft_turns: Count, crank_turns: Count) -> Ratio { Ratio { shaft_turns, crank_turns } }

expect direct.through(12, 36) == ratio(1, 3)
expect ratio(1, 3).through(45, 10) == ratio(3, 2)
expect ratio(1, Int.max_value()).through(1, 2) is none

expect cycle_turns([]) == 1
expect cycle_turns([direct, ratio(3, 1)]) == 1
expect cycle_turns([ratio(1, 4), ratio(5, 6)]) == 12
expect cycle_turns([ratio(37, 41), ratio(43, 47), ratio(53, 59)]) == 113_693
expect cycle_turns([ratio(1, 1 << 40), ratio(1, (1 << 40) - 1)]) is none

test "the cycle ends when counting teeth brings every gear home" (meshes: [(Teeth, Teeth); 3]) {
  var turns = 1
  while meshes.any(((driver, driven)) => turns * driver % driven != 0) { turns += 1 }
  ratios = meshes.map(((driver, driven)) => direct.through(driver, driven) else panic("too large"))
  expect cycle_turns(ratios) == turns
}
