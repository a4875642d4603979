// Why counting by a shaft's ratio is the same as counting by its teeth.
part of design_file

proof fn teeth_agree_with_ratio(shaft: Shaft) {
  require shaft.has_true_ratio()
  claim every turns: Int {
    if turns >= 1 {
      gears.is_home(shaft.ratio, turns) == shaft.is_home_after(turns)
    }
  } by {
    (driving, driven) = (design.driving_teeth(shaft.meshes), design.driven_teeth(shaft.meshes))
    if turns >= 1 {
      whole_either_way(turns, shaft.ratio.shaft_turns, shaft.ratio.crank_turns, driving, driven)
      whole_either_way(turns, driving, driven, shaft.ratio.shaft_turns, shaft.ratio.crank_turns)
    }
  }
}

// If a / b is c / d, then a multiple of the one that's whole is a whole multiple of the other.
proof fn whole_either_way(times: Int, a: Int, b: Int, c: Int, d: Int) {
  require times >= 1, a >= 1, b >= 1, c >= 1, d >= 1, a * d == b * c
  claim if times * a % b == 0 { times * c % d == 0 }

  if times * a % b == 0 { prove times * c == times * a / b * d }
}
