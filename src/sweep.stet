// Tries every move of one cam or group, by stepping just the rods that it moves.
//
// The rods don't feel each other, so the rest needn't be stepped again. This tries one speed and no
// margin, so suggest.stet has to test what it finds.
import parallel
import ./design { Degrees, Design, Speed }
import ./rig { Rig }
import ./timing
import ./trial { Run }

// A full run of the move would find an effort of at least `least_effort`.
pub data Move { group: Int, notch: Degrees, least_effort: F64 }

pub fn Move.notches(self, design: Design) -> List<Degrees> {
  List.filled_by(design.cams.size, group => if group == @group { @notch } else { 0 })
}

// What's the same for every move.
data Sweep { rig: read Rig, speed: Speed, limit: F64 }

// The moves that may bring the run's hardest effort under `limit`, with the most promising first.
// The design must not jam.
pub fn moves_under(rig: Rig, run: Run, limit: F64) -> List<Move> {
  design = rig.design
  groups = Set.of(design.cams.map(cam => cam.group)).keys()
  sweep = Sweep { rig, speed: run.speed, limit }
  var total = List.filled(ticks_to_try(design, run), 0.0), moves = List<Move>()
  for group in groups { sweep.add_efforts(group, 1.0, edit total) }
  for group in groups {
    var others = copy total
    sweep.add_efforts(group, -1.0, edit others)
    notches = timing.notches_of(design, group).filter(notch => notch != 0)
    tried = parallel.map(notches, notch => sweep.try_move(group, notch, others))
    moves.extend(tried.filter(move => move.least_effort < limit))
  }

  moves.sorted_by(move => move.least_effort)
}

// A rod that keeps bouncing is followed for as long as it was in `run`, unless a full run of some
// move might give up sooner.
fn ticks_to_try(design: Design, run: Run) -> Int {
  turns = design.cams.map(cam => design.turns_of(cam)).max() else panic("a design has cams")
  min(run.ticks, trial.usual_patience.ceil_div(turns) * design.cycle * trial.ticks_per_turn)
}

// With a `sign` of -1, this takes the group's effort out again.
fn Sweep.add_efforts(self, group: Int, sign: F64, edit efforts: [F64]) {
  trial.feel_group(@rig, group, @speed, efforts.size, (tick, effort) => {
    efforts[tick] += sign * effort
    true
  })
}

// It gives up once the effort reaches the limit.
fn Sweep.try_move(self, group: Int, notch: Degrees, others: [F64]) -> Move {
  var move = Move { group, notch, least_effort: -F64.infinity() }
  moved = timing.retime(@rig.design, move.notches(@rig.design)).design
  trial.feel_group(@rig.rotated(moved), group, @speed, others.size, (tick, effort) => {
    move.least_effort = max(move.least_effort, others[tick] + effort)
    move.least_effort < @limit
  })

  move
}
