// Gear ratios and the length of the cycle. This is all in whole numbers, so it's exact.

pub type Count = Int where it >= 1

// A shaft makes `shaft_turns` for every `crank_turns` of the crank.
pub data Ratio { shaft_turns: Count, crank_turns: Count }

pub const direct = Ratio { shaft_turns: 1, crank_turns: 1 }

// The ratio of the next shaft, when a gear with `driver` teeth on this one turns a gear with
// `driven` teeth on that one. Returns none if the numbers are too large to hold.
pub fn Ratio.through(self, driver: Count, driven: Count) -> Ratio? {
  // Both gears pass the same number of teeth in any time.
  claim if result is some(next) {
    next.shaft_turns * driven * @crank_turns == @shaft_turns * driver * next.crank_turns
  }

  claim (result is none) == (max(@shaft_turns * driver, @crank_turns * driven) > Int.max_value())

  shaft_turns = try @shaft_turns.checked_mul(driver)
  crank_turns = try @crank_turns.checked_mul(driven)
  common = shaft_turns.gcd(crank_turns)
  Ratio { shaft_turns: shaft_turns / common, crank_turns: crank_turns / common }
}

// Whether the shaft is back where it started after this many turns of the crank.
pub spec fn is_home(ratio: Ratio, turns: Int) -> Bool {
  turns * ratio.shaft_turns % ratio.crank_turns == 0
}

// The fewest crank turns that bring every shaft back to where it started. Returns none if the
// numbers are too large to hold.
pub fn cycle_turns(ratios: [Ratio]) -> Count? {
  claim if result is some(cycle) {
    every ratio in ratios { is_home(ratio, cycle) }
  }

  claim if result is some(cycle) {
    every turns in 1..cycle {
      not every ratio in ratios { is_home(ratio, turns) }
    }
  }

  var cycle: Count = 1
  for at, ratio in ratios {
    invariant every turns: Int {
      if turns >= 1 and every done in ratios[..at] { is_home(done, turns) } { turns % cycle == 0 }
    }

    cycle = try extended(cycle, ratio)
  }

  cycle
}

// The least multiple of `cycle` after which this shaft is home too.
fn extended(cycle: Count, ratio: Ratio) -> Count? {
  claim if result is some(longer) { longer % cycle == 0 and is_home(ratio, longer) }
  claim if result is some(longer) {
    every turns: Int {
      if turns >= 1 and turns % cycle == 0 and is_home(ratio, turns) { turns % longer == 0 }
    }
  }

  progress = try cycle.checked_mul(ratio.shaft_turns)
  common = progress.gcd(ratio.crank_turns)
  repeats = ratio.crank_turns / common
  prove every turns: Int {
    if turns >= 1 and turns % cycle == 0 and is_home(ratio, turns) {
      turns % (cycle * repeats) == 0
    }
  } by {
    no_fewer_repeats(turns, cycle, ratio, common)
  }

  try cycle.checked_mul(repeats)
}

// The greatest common divisor, in a form that a proof can follow step by step.
spec fn euclid(a: Int, b: Int) -> Int {
  require a >= 1, b >= 0
  claim result >= 1 and a % result == 0 and b % result == 0
  decreases b

  if b == 0 { a } else { euclid(b, a % b) }
}

proof fn divides_euclid(divisor: Int, times: Int, a: Int, b: Int) {
  require divisor >= 1, times >= 1, a >= 1, b >= 0
  require times * a % divisor == 0, times * b % divisor == 0
  claim times * euclid(a, b) % divisor == 0
  decreases b

  if b > 0 { divides_euclid(divisor, times, b, a % b) }
}

proof fn no_fewer_repeats(turns: Int, cycle: Int, ratio: Ratio, common: Int) {
  require turns >= 1, cycle >= 1, turns % cycle == 0, is_home(ratio, turns)
  require common >= 1, ratio.crank_turns % common == 0
  require common % euclid(cycle * ratio.shaft_turns, ratio.crank_turns) == 0
  claim turns % (cycle * (ratio.crank_turns / common)) == 0

  times = turns / cycle
  repeats = ratio.crank_turns / common
  divides_euclid(ratio.crank_turns, times, cycle * ratio.shaft_turns, ratio.crank_turns)
  prove times * common % ratio.crank_turns == 0
  prove times == times * common / ratio.crank_turns * repeats
}
