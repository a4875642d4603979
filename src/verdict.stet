// Tests a design at each of its speeds, and decides which to recommend.
import parallel
import ./binding
import ./design { Cam, Design, Speed }
import ./guides
import ./trial { RodRecord, Run, Turns }

pub data Verdict {
  jams: Bool,
  runs: List<Run>,  // one for each speed, slowest first
  recommended: Speed?,
}

pub fn jumps(rod: RodRecord, design: Design) -> Bool { rod.worst_jump.height > design.max_jump }

pub fn is_hard(run: Run, design: Design) -> Bool {
  run.peak is some(peak) and peak.effort > design.max_effort
}

pub fn works(run: Run, design: Design) -> Bool {
  not is_hard(run, design) and not run.rods.any(rod => jumps(rod, design))
}

spec fn binds_anywhere(cam: Cam, friction: F64) -> Bool {
  any stretch in cam.path().stretches { guides.binds(cam.rod, friction, stretch) }
}

pub fn judge(design: Design, shown: Turns) -> Verdict {
  require trial.total_steps(design) is not none

  // Every speed is run for the whole cycle.
  claim result.runs.size == design.speeds.size
  claim every i in 0..design.speeds.size {
    result.runs[i].speed == design.speeds[i] and result.runs[i].ticks == design.cycle * 720
  }

  claim every run in result.runs { run.is_true_to(design) }

  // A design that jams gets no recommended speed.
  claim every cam in design.cams {
    if binds_anywhere(cam, design.friction) { result.recommended is none }
  }

  // The same by the cams as they were drawn, with none of the code's own helpers.
  claim every cam in design.cams {
    if binding.must_jam(cam, design.friction) { result.jams and result.recommended is none }
  }

  claim if every cam in design.cams { binding.must_run_freely(cam, design.friction) } {
    not result.jams
  }

  claim result.jams == any cam in design.cams { binds_anywhere(cam, design.friction) }
  claim result.recommended == if result.jams { none } else { fastest_safe(result.runs, design) }

  jams = design.cams.any(cam => not guides.jams_of(cam, design.friction).is_empty())
  runs = parallel.map(design.speeds, speed => trial.run(design, speed, shown))
  recommended = if jams { none } else { fastest_safe(runs, design) }
  Verdict { jams, runs, recommended }
}

// A hand passes through the slower speeds on its way to a faster one, so they have to work too.
fn fastest_safe(runs: [Run], design: Design) -> Speed? {
  claim (result is none) == (runs.is_empty() or not works(runs[0], design))
  claim if result is some(speed) {
    any last in 0..runs.size {
      runs[last].speed == speed
        and (every i in 0..=last { is_harmless(runs[i], design) })
        and (last + 1 == runs.size or not works(runs[last + 1], design))
    }
  }

  working = runs.find_where(run => not works(run, design)) else runs.size
  if working == 0 { none } else { runs[working - 1].speed }
}

spec fn is_harmless(run: Run, design: Design) -> Bool {
  (every rod in run.rods { not (rod.worst_jump.height > design.max_jump) })
    and not (run.peak is some(peak) and peak.effort > design.max_effort)
}

// The run that charts and suggestions are about: the recommended one, or else the slowest.
pub fn Verdict.main_run(self) -> read Run { @runs[@main_index()] }

pub fn Verdict.main_index(self) -> Int { @runs.find_where(run => run.speed == @recommended) else 0 }
