// What really happened to a rod during a run, for claims to use. None of this is built.
//
// Only `Follower.step` can add to a follower's steps, so a history can't be made up.
import ./design { Cam, Speed }
import ./follower { Follower, Step }

// The steps of half a degree of the crank, and the efforts of the ten ticks that end with it.
pub spec data Tick { steps: List<Step>, recent: [F64; 10] }

// How a rod is run. The first `run_up` ticks come before the cycle.
pub spec data Setup { cam: Cam, speed: Speed, steps_per_tick: Int, run_up: Int }

// What turns the torques of a step into a force at the handle.
pub spec data Leverage { needed: F64, given_back: F64 }

pub spec data History { setup: Setup, leverage: Leverage, follower: Follower, ticks: List<Tick> }

// The ticks are all the steps that this cam's follower took, and none was skipped.
pub spec fn History.is_unbroken(self) -> Bool {
  identical(@follower.cam, @setup.cam)
    and identical(@follower.steps, @ticks.flat_map(tick => tick.steps))
    and every k in 0..@ticks.size { @setup.is_whole(@ticks[k], k - @setup.run_up) }
}

// The tick with this number has all its steps.
pub spec fn Setup.is_whole(self, tick: Tick, number: Int) -> Bool {
  tick.steps.size == @steps_per_tick
    and every j in 0..tick.steps.size { @is_step(tick.steps[j], number * @steps_per_tick + j + 1) }
}

// A step takes its share of a minute, and turns the cam to just where the gears have it `count`
// steps into the cycle.
pub spec fn Setup.is_step(self, step: Step, count: Int) -> Bool {
  (ratio, per_turn) = (@cam.shaft.ratio, @steps_per_tick * 720)
  full = ratio.crank_turns * per_turn
  if not (1 <= per_turn <= full <= Int.max_value()) { return false }

  turned = F64((count * ratio.shaft_turns).floor_mod(full)) * 360.0 / F64(full) + F64(@cam.rotation)
  identical(step.angle, if turned < 360.0 { turned } else { turned - 360.0 })
    and identical(step.seconds, 60.0 / F64(@speed) / F64(per_turn))
}

// Whether the rod was ever more than `height` too high, after the run-up.
pub spec fn History.jumps_over(self, height: F64) -> Bool {
  any k in 0..@ticks.size {
    k >= @setup.run_up and has_jump_over(@ticks[k].steps, height)
  }
}

pub spec fn has_jump_over(steps: [Step], height: F64) -> Bool {
  any step in steps { step.tally.jump.height > height }
}

pub spec fn Leverage.total(self, steps: [Step]) -> F64 {
  last = steps.last() else return 0.0
  @total(steps[..steps.size - 1])
    + (last.tally.needed * @needed - last.tally.given_back * @given_back)
}

pub spec fn Leverage.average(self, steps: [Step]) -> F64 {
  if steps.size > Int.max_value() { 0.0 } else { @total(steps) / F64(steps.size) }
}

// Each tick's `recent` has the average effort of its own steps, and of the nine ticks' before it.
pub spec fn History.has_true_efforts(self) -> Bool {
  every k in 0..@ticks.size {
    every earlier in 0..@ticks.size {
      if k - 10 < earlier <= k {
        identical(@ticks[k].recent[earlier % 10], @leverage.average(@ticks[earlier].steps))
      }
    }
  }
}

// This rod's part of what the hand feels at a tick of the cycle.
pub spec fn History.felt_at(self, tick: Int) -> F64 {
  found = @ticks.get(@setup.run_up + tick) else return 0.0
  found.recent.sum() / 10.0
}

// What the hand feels from all the rods.
pub spec fn felt(rods: [History], tick: Int) -> F64 {
  last = rods.last() else return 0.0
  felt(rods[..rods.size - 1], tick) + last.felt_at(tick)
}
