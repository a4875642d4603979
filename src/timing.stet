// Rotates cams on their shafts, without changing the timing of those that move together.
//
// A group is shifted in time, so a cam that turns twice as fast as another is rotated twice as far.
// A notch is the least shift that rotates every cam in the group by whole degrees.
import ./design { Cam, Degrees, Design }

// A design whose cams have each been rotated ahead by their advance, in degrees.
pub data Retiming { design: Design, advances: List<Int> }

// Whether two rotations take the same time. A cam takes `crank_turns / shaft_turns` degrees of the
// crank to turn one of its own.
spec fn take_equal_time(a: Cam, a_degrees: Int, b: Cam, b_degrees: Int) -> Bool {
  a_degrees * a.shaft.ratio.crank_turns * b.shaft.ratio.shaft_turns
    == b_degrees * b.shaft.ratio.crank_turns * a.shaft.ratio.shaft_turns
}

pub spec fn keeps_timing(before: Design, after: Retiming) -> Bool {
  (cams, advances) = (before.cams, after.advances)
  after.design.cams.size == cams.size
    and advances.size == cams.size
    and (every i in 0..cams.size {
      after.design.cams[i].rotation == (cams[i].rotation + advances[i]).floor_mod(360)
    })
    and every a in 0..cams.size {
      every b in 0..cams.size {
        if cams[a].group == cams[b].group {
          take_equal_time(cams[a], advances[a], cams[b], advances[b])
        }
      }
    }
}

pub spec fn only_rotates(before: Design, after: Design) -> Bool {
  after.cams.size == before.cams.size
    and (every i, cam in after.cams {
      identical(cam, Cam { ..before.cams[i], rotation: cam.rotation })
    })
    and identical(after, Design { ..before, cams: after.cams })
}

pub spec fn leaves_glued_cams(before: Design, after: Design) -> Bool {
  after.cams.size == before.cams.size and every i, cam in before.cams {
    if cam.is_glued { after.cams[i].rotation == cam.rotation }
  }
}

// `notches` has an entry for each cam, of which a group uses the one at its own number. They must
// bring each glued cam round to where it is.
pub fn retime(design: Design, notches: [Degrees]) -> Retiming {
  require notches.size == design.cams.size
  claim keeps_timing(design, result)
  claim only_rotates(design, result.design)
  claim leaves_glued_cams(design, result.design)

  // Two cams of a group that share a shaft stay the same angle apart.
  claim every a in 0..design.cams.size {
    every b in 0..design.cams.size {
      if design.cams[a].group == design.cams[b].group
          and design.cams[a].shaft == design.cams[b].shaft {
        (result.design.cams[a].rotation - result.design.cams[b].rotation).floor_mod(360)
          == (design.cams[a].rotation - design.cams[b].rotation).floor_mod(360)
      }
    }
  }

  strides = degrees_per_notch(design)
  advances = List.filled_by(design.cams.size, i => notches[design.cams[i].group] * strides[i])
  for i, cam in design.cams {
    if cam.is_glued and advances[i] % 360 != 0 { panic("a glued cam can't be rotated") }
  }

  cams = List.filled_by(design.cams.size, i => Cam {
    ..design.cams[i],
    rotation: (design.cams[i].rotation + advances[i]).floor_mod(360),
  })

  Retiming { design: Design { ..design, cams }, advances }
}

// The design with one cam glued `error` degrees further ahead than it should be.
pub fn slipped(design: Design, index: Int, error: Int) -> Design {
  claim only_rotates(design, result)
  claim every i, cam in design.cams {
    result.cams[i].rotation == (cam.rotation + if i == index { error } else { 0 }).floor_mod(360)
  }

  var cams = design.cams
  cams[index].rotation = (cams[index].rotation + error).floor_mod(360)
  Design { ..design, cams }
}

// The notches that a group may be moved by, from 0 up.
pub fn notches_of(design: Design, group: Int) -> List<Degrees> {
  var is_geared = false, notches = List<Degrees>(), glued_strides = List<Int>()
  for i, stride in degrees_per_notch(design) {
    if design.cams[i].group != group { continue }
    if stride % 360 != 1 { is_geared = true }
    if design.cams[i].is_glued { glued_strides.push(stride % 360) }
  }

  // Multiples of 5 degrees are easy to mark out. In a geared group, a notch is already coarse.
  for notch in 0..360 by if is_geared { 1 } else { 5 } {
    // A glued cam only lets its group shift by whole turns of it, which may still rotate a geared
    // partner.
    if glued_strides.all(stride => notch * stride % 360 == 0) { notches.push(notch) }
  }

  notches
}

// How far one notch of its group rotates each cam.
pub fn degrees_per_notch(design: Design) -> List<Int> {
  claim result.size == design.cams.size
  claim every a in 0..design.cams.size {
    every b in 0..design.cams.size {
      if design.cams[a].group == design.cams[b].group {
        take_equal_time(design.cams[a], result[a], design.cams[b], result[b])
      }
    }
  }

  turns = design.cams.map(cam => design.turns_of(cam))
  var repeats = List.filled(design.cams.size, 0)
  for i, cam in design.cams {
    invariant every done in 0..i {
      repeats[design.cams[done].group] >= 1 and turns[done] % repeats[design.cams[done].group] == 0
    }

    repeats[cam.group] = repeats[cam.group].gcd(turns[i])
  }

  strides = List.filled_by(design.cams.size, i => turns[i] / repeats[design.cams[i].group])
  prove every a in 0..design.cams.size {
    every b in 0..design.cams.size {
      if design.cams[a].group == design.cams[b].group {
        take_equal_time(design.cams[a], strides[a], design.cams[b], strides[b])
      }
    }
  } by {
    equal_shares(design.cams[a], design.cams[b], design.cycle, repeats[design.cams[a].group])
  }

  strides
}

spec fn turns_in(cycle: Int, cam: Cam) -> Int {
  cycle / cam.shaft.ratio.crank_turns * cam.shaft.ratio.shaft_turns
}

// Equal shares of two cams' turns in a cycle take equal time.
proof fn equal_shares(a: Cam, b: Cam, cycle: Int, parts: Int) {
  require parts >= 1, turns_in(cycle, a) % parts == 0, turns_in(cycle, b) % parts == 0
  require cycle % a.shaft.ratio.crank_turns == 0, cycle % b.shaft.ratio.crank_turns == 0
  claim take_equal_time(a, turns_in(cycle, a) / parts, b, turns_in(cycle, b) / parts)

  (first, second) = (a.shaft.ratio, b.shaft.ratio)
  a_time = turns_in(cycle, a) / parts * first.crank_turns
  b_time = turns_in(cycle, b) / parts * second.crank_turns
  prove a_time * parts == cycle * first.shaft_turns
  prove b_time * parts == cycle * second.shaft_turns
}
