// Tests a design at each of its speeds, and decides which to recommend.
import parallel
import ./binding
import ./design { Cam, Design, Speed }
import ./guides
import ./history
import ./rig { Rig }
import ./trial { RodRecord, Run }
import ./view { Turns }

pub data Verdict {
  jams: Bool,
  runs: List<Run>,  // one for each speed, slowest first
  recommended: Speed?,
}

pub fn jumps(rod: RodRecord, design: Design) -> Bool { rod.worst_jump.height > design.max_jump }

pub fn is_hard(run: Run, design: Design) -> Bool {
  run.peak is some(peak) and peak.effort > design.max_effort
}

pub fn works(run: Run, design: Design) -> Bool {
  not is_hard(run, design) and not run.rods.any(rod => jumps(rod, design))
}

spec fn binds_anywhere(cam: Cam, friction: F64) -> Bool { not guides.runs_freely(cam, friction) }

// Whether a rod jumped or the handle was too hard at any moment. This looks at the steps that the
// rods took, and not at what the run recorded.
pub spec fn had_trouble(run: Run, design: Design) -> Bool {
  (any rod in run.rods { rod.history.jumps_over(design.max_jump) })
    or (run.rods.size > 0
      and any tick in 0..run.ticks { history.felt(run.histories(), tick) > design.max_effort })
}

pub spec fn has_all_rods(run: Run, design: Design) -> Bool {
  every i in 0..design.cams.size {
    any rod in run.rods { rod.cam == i }
  }
}

// Each of the design's speeds had a true run, and the advice fits what happened in them.
pub spec fn Verdict.is_true_to(self, design: Design) -> Bool {
  @runs.size == design.speeds.size
    and (every i, run in @runs { run.speed == design.speeds[i] and run.is_true_to(design) })
    and @jams == (any cam in design.cams { binds_anywhere(cam, design.friction) })
    and @advises_safely(design)
    and @advises_all_that_works(design)
}

// A design that jams gets no recommended speed. Any other's was tested, and up to that speed, every
// rod was run and there was no trouble.
spec fn Verdict.advises_safely(self, design: Design) -> Bool {
  speed = @recommended else return true
  not @jams and design.speeds.has(speed) and every run in @runs {
    if run.speed <= speed { has_all_rods(run, design) and not had_trouble(run, design) }
  }
}

// Unless a rod jams, a speed is only held back by trouble at that speed or a slower one.
spec fn Verdict.advises_all_that_works(self, design: Design) -> Bool {
  @jams or every run in @runs {
    run.speed <= (@recommended else 0)
      or any slower in @runs { slower.speed <= run.speed and had_trouble(slower, design) }
  }
}

pub proof fn works_unless_troubled(run: Run, design: Design) {
  require run.is_true_to(design)
  claim works(run, design) == not had_trouble(run, design)
}

pub fn judge(rig: Rig, shown: Turns, patience: Int = trial.usual_patience) -> Verdict {
  require trial.total_steps(rig.design) is not none

  claim result.is_true_to(rig.design)

  // No run stops partway through a cycle.
  claim every run in result.runs { run.ticks % (rig.design.cycle * 720) == 0 }

  // Running one speed by itself gives the same answer.
  claim every i, run in result.runs {
    identical(run, trial.run(rig, rig.design.speeds[i], shown, patience))
  }

  // When a design jams, by the cams as they were drawn and with none of the code's own helpers.
  claim every cam in rig.design.cams {
    if binding.must_jam(cam, rig.design.friction) { result.jams and result.recommended is none }
  }

  claim if every cam in rig.design.cams { binding.must_run_freely(cam, rig.design.friction) } {
    not result.jams
  }

  // The advice also fits the figures that the runs recorded, which are the ones that are printed.
  claim result.recommended == if result.jams { none } else { fastest_safe(result.runs, rig.design) }

  jams = rig.surveys.any(survey => survey.jams())
  runs = parallel.map(rig.design.speeds, speed => trial.run(rig, speed, shown, patience))
  prove every run in runs { works(run, rig.design) == not had_trouble(run, rig.design) } by {
    works_unless_troubled(run, rig.design)
  }

  recommended = if jams { none } else { fastest_safe(runs, rig.design) }
  Verdict { jams, runs, recommended }
}

// A hand passes through the slower speeds on its way to a faster one, so they have to work too.
fn fastest_safe(runs: [Run], design: Design) -> Speed? {
  claim (result is none) == (runs.is_empty() or not works(runs[0], design))
  claim if result is some(speed) {
    any last in 0..runs.size {
      runs[last].speed == speed
        and (every i in 0..=last { is_harmless(runs[i], design) })
        and (last + 1 == runs.size or not works(runs[last + 1], design))
    }
  }

  working = runs.find_where(run => not works(run, design)) else runs.size
  if working == 0 { none } else { runs[working - 1].speed }
}

spec fn is_harmless(run: Run, design: Design) -> Bool {
  (every rod in run.rods { not (rod.worst_jump.height > design.max_jump) })
    and not (run.peak is some(peak) and peak.effort > design.max_effort)
}

// The speeds that a recommendation rests on, slowest first. It says nothing of those between them.
pub fn cleared_speeds(design: Design, outcome: Verdict) -> List<Speed> {
  proved require outcome.is_true_to(design)

  // Each one was tested with every rod, and had no trouble.
  claim every speed in result {
    any run in outcome.runs {
      run.speed == speed and has_all_rods(run, design) and not had_trouble(run, design)
    }
  }

  // They're all the tested ones, up to and including the recommended one.
  claim result.is_empty() == (outcome.recommended is none)
  claim every run in outcome.runs {
    result.has(run.speed) == (run.speed <= (outcome.recommended else 0))
  }

  fastest = outcome.recommended else return []
  design.speeds.filter(speed => speed <= fastest)
}

// The run that charts and suggestions are about: the recommended one, or else the slowest.
pub fn Verdict.main_run(self) -> read Run { @runs[@main_index()] }

pub fn Verdict.main_index(self) -> Int { @runs.find_where(run => run.speed == @recommended) else 0 }
