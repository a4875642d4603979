// What's true of each station between the ticks of a run.
part of trial

spec data Plan { design: Design, speed: Speed, steps: Int, run_up: Int }

spec fn plan_for(design: Design, speed: Speed, steps: Int) -> Plan {
  Plan { design, speed, steps, run_up: run_up_turns(design) * 720 }
}

spec fn Station.setup(self) -> Setup { @record.history.setup }

spec fn Station.felt_at(self, tick: Int) -> F64 { @record.history.felt_at(tick) }

spec fn pasts(stations: [Station]) -> [History] { stations.map(station => station.record.history) }

spec fn Station.follows(self, plan: Plan) -> Bool {
  0 <= @record.cam < plan.design.cams.size and identical(@setup(), Setup {
    cam: plan.design.cams[@record.cam],
    speed: plan.speed,
    steps_per_tick: plan.steps,
    run_up: plan.run_up,
  })
}

// Every rod has followed the plan up to this tick.
spec fn Bench.is_before(self, tick: Int, plan: Plan) -> Bool {
  @steps == plan.steps
    and identical(@seconds, step_seconds(plan.speed, @steps))
    and every station in @stations { station.follows(plan) and station.is_before(tick) }
}

// Each of the first `count` cams has a station, unless it jams.
spec fn has_free_rods(stations: [Station], design: Design, count: Int) -> Bool {
  every i in 0..design.cams.size {
    if i < count and guides.runs_freely(design.cams[i], design.friction) {
      any station in stations { station.record.cam == i }
    }
  }
}

// Every rod that doesn't jam has taken the first `ticks`, and `peak` is the hardest of them.
spec fn are_measured(bench: Bench, plan: Plan, peak: Peak?, ticks: Int) -> Bool {
  stations = bench.stations
  bench.is_before(ticks, plan)
    and has_free_rods(stations, plan.design, plan.design.cams.size)
    and if ticks == 0 or stations.is_empty() {
      peak is none
    } else {
      is_hardest(peak, pasts(stations), ticks)
    }
}

// All the ticks before this one have been taken and recorded.
spec fn Station.is_before(self, tick: Int) -> Bool {
  (past, setup) = (@record.history, @setup())
  setup.steps_per_tick >= 1
    and past.ticks.size == setup.run_up + tick
    and identical(past.follower, @follower)
    and past.is_unbroken()
    and past.has_true_efforts()
    and setup.run_up % 10 == 0
    and setup.run_up >= 0
    and (past.ticks.is_empty()
      or identical(past.ticks[past.ticks.size - 1].recent, @recent_efforts))
    and identical(past.leverage, Leverage {
      needed: @effort_per_needed,
      given_back: @effort_per_given_back,
    })
    and @record.has_worst_jump()
    and @phase.advance <= @phase.full
    and @phase.is_at(setup.cam, setup.steps_per_tick * 720, tick * setup.steps_per_tick)
}

spec fn Phase.is_at(self, cam: Cam, steps_per_turn: Int, count: Int) -> Bool {
  @advance == cam.shaft.ratio.shaft_turns
    and @full == cam.shaft.ratio.crank_turns * steps_per_turn
    and @full >= 1
    and identical(@rotation, F64(cam.rotation))
    and @position == (count * @advance).floor_mod(@full)
}

proof fn next_position(count: Int, advance: Int, full: Int) {
  require 1 <= advance <= full

  spec ahead = (count * advance).floor_mod(full) + advance
  claim ((count + 1) * advance).floor_mod(full) == if ahead < full { ahead } else { ahead - full }
}

proof fn same_felt(now: [History], before: [History], tick: Int) {
  require now.size == before.size
  require every i in 0..now.size { identical(now[i].felt_at(tick), before[i].felt_at(tick)) }
  claim identical(history.felt(now, tick), history.felt(before, tick))

  if now.size > 0 { same_felt(now[..now.size - 1], before[..now.size - 1], tick) }
}
