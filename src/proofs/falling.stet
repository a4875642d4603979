// Why a step that's split into many slides falls no faster than one free fall.
part of follower

spec fn was_only_pushed(before: Follower, after: Follower, seconds: F64) -> Bool {
  after.height.is_nan()
    or (after.height >= fallen(before.height, before.velocity, seconds)
      and not (after.velocity < before.velocity - gravity * seconds))
}

// The free fall when `remaining` is left of the step, less what `slides` could lose to rounding.
spec fn least_height(start: Start, remaining: F64, slides: Int) -> F64 {
  require 0 <= slides <= 200_001

  seconds = start.seconds - remaining
  free_fall(start, seconds) - F64(slides) * 2e-9 - 0.001 * seconds
}

spec fn least_velocity(start: Start, remaining: F64, slides: Int) -> F64 {
  require 0 <= slides <= 200_001

  start.velocity - 9806.65 * (start.seconds - remaining) - F64(slides) * 2e-9
}

spec fn keeps_above(height: F64, velocity: F64, start: Start, remaining: F64, slides: Int) -> Bool {
  0 <= slides <= 200_001
    and 0.0 <= remaining <= start.seconds
    and (height.is_nan()
      or (height >= least_height(start, remaining, slides)
        and not (velocity < least_velocity(start, remaining, slides))))
}

proof fn higher_stays_higher(height: F64, velocity: F64, low: F64, slow: F64, seconds: F64) {
  require height >= low, velocity >= slow
  require 0.0 <= seconds <= 0.0021, low.abs() <= 2e5, slow.abs() <= 2e6
  claim not (fallen(height, velocity, seconds) < fallen(low, slow, seconds))
  claim not (velocity - gravity * seconds < slow - gravity * seconds)
}

proof fn bounds_fall_freely(start: Start, remaining: F64, elapsed: F64, slides: Int) {
  require is_modest(start), 0.0 <= elapsed <= remaining <= start.seconds, 0 <= slides <= 200_000

  spec low = least_height(start, remaining, slides)
  spec slow = least_velocity(start, remaining, slides)
  claim low.abs() <= 2e5 and slow.abs() <= 2e6
  claim fallen(low, slow, elapsed) >= least_height(start, remaining - elapsed, slides + 1)
  claim slow - gravity * elapsed >= least_velocity(start, remaining - elapsed, slides + 1)
}

proof fn one_more_slide(
  before: Follower,
  after: Follower,
  start: Start,
  remaining: F64,
  elapsed: F64,
  slides: Int,
) {
  require is_modest(start), 0.0 <= elapsed <= remaining, slides <= 200_000
  require keeps_above(before.height, before.velocity, start, remaining, slides)
  require was_only_pushed(before, after, elapsed)
  claim keeps_above(after.height, after.velocity, start, remaining - elapsed, slides + 1)

  bounds_fall_freely(start, remaining, elapsed, slides)
  if not after.height.is_nan() {
    low = least_height(start, remaining, slides)
    slow = least_velocity(start, remaining, slides)
    higher_stays_higher(before.height, before.velocity, low, slow, elapsed)
  }
}
