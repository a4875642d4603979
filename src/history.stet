// What really happened to a rod during a run, for claims to use. None of this is built.
//
// Only `Follower.step` can add to a follower's steps, so a history can't be made up.
import ./design { Cam, Speed }
import ./follower { Follower, Step }

// The steps of half a degree of the crank.
pub spec data Tick { steps: List<Step> }

// How a rod is run. The first `run_up` ticks come before the cycle.
pub spec data Setup { cam: Cam, speed: Speed, steps_per_tick: Int, run_up: Int }

pub spec data History { setup: Setup, follower: Follower, ticks: List<Tick> }

// The ticks are all the steps that this cam's follower took, and none was skipped.
pub spec fn History.is_unbroken(self) -> Bool {
  identical(@follower.cam, @setup.cam)
    and identical(@follower.steps, @ticks.flat_map(tick => tick.steps))
    and every k in 0..@ticks.size { @setup.is_whole(@ticks[k], k - @setup.run_up) }
}

// The tick with this number has all its steps.
pub spec fn Setup.is_whole(self, tick: Tick, number: Int) -> Bool {
  tick.steps.size == @steps_per_tick
    and every j in 0..tick.steps.size { @is_step(tick.steps[j], number * @steps_per_tick + j + 1) }
}

// A step takes its share of a minute, and turns the cam to just where the gears have it `count`
// steps into the cycle.
pub spec fn Setup.is_step(self, step: Step, count: Int) -> Bool {
  (ratio, per_turn) = (@cam.shaft.ratio, @steps_per_tick * 720)
  full = ratio.crank_turns * per_turn
  if not (1 <= per_turn <= full <= Int.max_value()) { return false }

  turned = F64((count * ratio.shaft_turns).floor_mod(full)) * 360.0 / F64(full) + F64(@cam.rotation)
  identical(step.angle, if turned < 360.0 { turned } else { turned - 360.0 })
    and identical(step.seconds, 60.0 / F64(@speed) / F64(per_turn))
}

// Whether the rod was ever more than `height` too high, during the cycle.
pub spec fn History.jumps_over(self, height: F64) -> Bool {
  any k in 0..@ticks.size { k >= @setup.run_up and @ticks[k].jumps_over(height) }
}

pub spec fn Tick.jumps_over(self, height: F64) -> Bool {
  any step in @steps { step.move.jump.height > height }
}
