// Guesses which rotations spread out the heavy lifts, in a cycle of any length.
//
// It only estimates the effort, at a sample of moments, so suggest.stet has to test what it finds.
import ./design { Cam, Degrees, Design }
import ./timing
import ./trial { RodRecord, Run }

const sampled_moments = 7200

// Multiples of this, less their whole part, spread evenly and never fall into step with a gear.
const golden_ratio = 0.6180339887498949

// One cam's part of the effort.
data CamEffort {
  effort_by_degree: List<F64>,
  degree_at_moment: List<u16>,
  degrees_per_notch: Int,
  is_glued: Bool,
}

// Cams that move together. Any other cam is a group by itself.
data Group { number: Int, cams: List<CamEffort>, choices: List<Degrees>, notch: Degrees = 0 }

// The groups, and their total effort at each moment.
data Layout { groups: List<Group>, efforts: List<F64> }

// Returns the notches for the best move of one group, and then for the best move of them all. The
// design must not jam.
pub fn proposals(design: Design, run: Run) -> [List<Degrees>; 2] {
  var current = Layout {
    groups: groups_of(design, run),
    efforts: List.filled(sampled_moments, 0.0),
  }

  for group in current.groups { group.add_to(edit current.efforts, 1.0) }

  single = with_one_group_moved(current)
  layouts = [settled(single), settled(placed_heaviest_first(current.groups))]
  best = layouts.min_by(layout => strain(layout.efforts)) else panic("there are two layouts")
  [single.notches(design), best.notches(design)]
}

fn groups_of(design: Design, run: Run) -> List<Group> {
  strides = timing.degrees_per_notch(design)
  var groups = Map<Int, Group>()
  for rod in run.rods {
    cam = design.cams[rod.cam]
    turns = F64(design.turns_of(cam))
    edit group = groups.get_or_insert_by(cam.group, () => {
      Group { number: cam.group, cams: [], choices: timing.notches_of(design, cam.group) }
    })

    group.cams.push(CamEffort {
      effort_by_degree: as_felt(rod, cam),
      degree_at_moment: List.filled_by(sampled_moments, moment => {
        degrees = (F64(moment) * golden_ratio).floor_mod(1.0) * turns * 360.0 + F64(cam.rotation)
        u16(degrees.floor_mod(360.0).to_int(0, 359) else panic("this is less than a turn"))
      }),
      degrees_per_notch: strides[rod.cam] % 360,
      is_glued: cam.is_glued,
    })
  }

  groups.values()
}

// Averages a rod's effort over the degrees that its cam turns while the hand feels one knock.
fn as_felt(rod: RodRecord, cam: Cam) -> List<F64> {
  ratio = cam.shaft.ratio
  felt = F64(trial.felt_ticks) / 2.0 * F64(ratio.shaft_turns) / F64(ratio.crank_turns)
  width = felt.round().to_int_clamped(1, 360)
  List.filled_by(360, degree => {
    var total = 0.0
    for back in 0..width {
      total += rod.effort_by_degree[(degree - back).floor_mod(360)]
    }

    total / F64(width)
  })
}

// With a `sign` of -1, this takes the group's effort out again.
fn Group.add_to(self, edit efforts: [F64], sign: F64) { @add_at(@notch, edit efforts, sign) }

fn Group.add_at(self, notch: Degrees, edit efforts: [F64], sign: F64) {
  for cam in @cams {
    advance = notch * cam.degrees_per_notch
    for moment, degree in cam.degree_at_moment {
      efforts[moment] += sign * cam.effort_by_degree[(advance + degree) % 360]
    }
  }
}

// Mostly the peak. The small part for the rest rewards separating two lifts even while another pair
// keeps the peak as high as it was.
fn strain(efforts: [F64]) -> F64 {
  peak = efforts.max() else panic("there are moments")
  peak + 0.1 * (efforts.sum(effort => effort * effort) / F64(efforts.size)).sqrt()
}

fn Group.has_glue(self) -> Bool { @cams.any(cam => cam.is_glued) }

// Moves a group to where it best fits among `others`. It stays put unless a move clearly helps.
fn Group.fit(edit self, others: [F64]) {
  now = @strain_at(@notch, others)
  var to_beat = now - 0.001 * now.abs() - 1e-9
  for notch in @choices {
    found = @strain_at(notch, others)
    if found < to_beat { (@notch, to_beat) = (notch, found) }
  }
}

fn Group.strain_at(self, notch: Degrees, others: [F64]) -> F64 {
  var efforts = copy others
  @add_at(notch, edit efforts, 1.0)
  strain(efforts)
}

// Returns whether the group moved.
fn Layout.refit(edit self, index: Int) -> Bool {
  edit group = @groups[index]
  before = group.notch
  group.add_to(edit @efforts, -1.0)
  group.fit(@efforts)
  group.add_to(edit @efforts, 1.0)
  group.notch != before
}

fn with_one_group_moved(current: Layout) -> Layout {
  var best = current
  for index in 0..current.groups.size {
    var moved = current
    if moved.refit(index) and strain(moved.efforts) < strain(best.efforts) { best = moved }
  }

  best
}

// Groups with a glued cam go in before the rest, which have to fit around them.
fn placed_heaviest_first(groups: [Group]) -> Layout {
  var layout = Layout { groups: [], efforts: List.filled(sampled_moments, 0.0) }
  in_order = groups.sorted_by(group => (not group.has_glue(), -group.strain_at(0, layout.efforts)))
  for group in in_order {
    var placed = group
    if not layout.groups.is_empty() { placed.fit(layout.efforts) }
    placed.add_to(edit layout.efforts, 1.0)
    layout.groups.push(placed)
  }

  layout
}

// Refits the groups until none moves. That ends, since each move lowers the strain.
fn settled(start: Layout) -> Layout {
  var layout = start, has_moved = true
  while has_moved {
    has_moved = false
    for index in 0..layout.groups.size {
      if layout.refit(index) { has_moved = true }
    }
  }

  layout
}

fn Layout.notches(self, design: Design) -> List<Degrees> {
  var notches: List<Degrees> = List.filled(design.cams.size, 0)
  for group in @groups { notches[group.number] = group.notch }
  notches
}
