// Searches along a function of one number. Its arguments are shares, from 0 to 1.

// Shares that are closer than this differ only by rounding.
const resolution = 1e-15

// Finds where `f` comes up through 0. It's `low` if `f` isn't below 0 there, and `high` if `f`
// never gets above 0. A function that jumps is slower to search, but its jump is found too.
pub fn crossing(low: F64, high: F64, f: fn(F64) -> F64) -> F64 {
  var (from, to) = (low, high)
  var below = f(low), above = f(high)
  if below >= 0.0 { return low }
  if above <= 0.0 { return high }

  // This is the Illinois method: an end that stays put twice running counts for half as much.
  var last_side = 0.0, tries = 0
  while to - from > resolution {
    tries += 1
    share = if tries % 8 == 0 { 0.5 } else { below / (below - above) }
    at = (from + (to - from) * share).clamp(from + resolution / 2.0, to - resolution / 2.0)
    value = f(at)
    if value == 0.0 { return at }
    fading = if value.sign() == last_side { 0.5 } else { 1.0 }
    if value < 0.0 {
      (from, below, above) = (at, value, above * fading)
    } else {
      (to, above, below) = (at, value, below * fading)
    }

    last_side = value.sign()
  }

  to
}

// The value that's `share` of the way along. Both ends are exact.
pub fn between(from: F64, to: F64, share: F64) -> F64 {
  if share == 1.0 { to } else { from + (to - from) * share }
}

expect crossing(0.0, 1.0, x => x * x - 0.5).is_near((0.5).sqrt(), 2e-15)
expect crossing(0.0, 1.0, x => if x < 0.3 { -1e9 } else { 1e-9 }).is_near(0.3, 2e-15)
expect crossing(0.2, 0.4, x => x) == 0.2 and crossing(0.2, 0.4, x => x - 1.0) == 0.4
expect between(0.3, 0.9, 1.0) == 0.9
