// Searches along a function of one number. Its arguments are shares, from 0 to 1.

// Shares that are closer than this differ only by rounding.
const resolution = 1e-15

// Finds where `f` comes up through 0. It's `low` if `f` isn't below 0 there, and `high` if `f`
// never gets above 0. A function that jumps is slower to search, but its jump is found too.
pub fn crossing(low: F64, high: F64, f: fn(F64) -> F64) -> F64 {
  var (from, to) = (low, high)
  var below = f(low), above = f(high)
  if below >= 0.0 { return low }
  if above <= 0.0 { return high }

  // This is the Illinois method: an end that stays put twice running counts for half as much.
  var last_side = 0.0, tries = 0
  while to - from > resolution {
    tries += 1
    share = if tries % 8 == 0 { 0.5 } else { below / (below - above) }
    at = (from + (to - from) * share).clamp(from + resolution / 2.0, to - resolution / 2.0)
    value = f(at)
    if value == 0.0 { return at }
    fading = if value.sign() == last_side { 0.5 } else { 1.0 }
    if value < 0.0 {
      (from, below, above) = (at, value, above * fading)
    } else {
      (to, above, below) = (at, value, below * fading)
    }

    last_side = value.sign()
  }

  to
}

// Finds where `f` is least, by golden sections. It must have only one dip between the ends.
fn bottom(low: F64, high: F64, f: fn(F64) -> F64) -> F64 {
  golden = 0.3819660112501051
  var best = between(low, high, golden)
  var least = f(best), near = low, far = high
  for _ in 0..32 {
    at = between(best, far, golden)
    value = f(at)
    if value < least { (near, best, least) = (best, at, value) } else { (near, far) = (at, near) }
  }

  best
}

// Adds places to the sorted `knots`, so that they show all of where `f` isn't above 0: the bottom
// of each dip, and both ends of each such part. The knots must be close enough to show each dip.
pub fn probes(knots: [F64], f: fn(F64) -> F64) -> List<F64> {
  values = knots.map(f)
  var places = copy knots
  for at, value in values {
    (before, after) = (max(at - 1, 0), min(at + 1, knots.size - 1))
    if value <= min(values[before], values[after]) {
      places.push(bottom(knots[before], knots[after], f))
    }
  }

  places.sort()
  are_above = places.map(place => f(place) > 0.0)
  for at in 1..are_above.size {
    if are_above[at - 1] == are_above[at] { continue }
    (from, to) = (places[at - 1], places[at])
    places.push(
      if are_above[at] {
        -crossing(-to, -from, x => -f(-x))
      } else {
        crossing(from, to, x => -f(x))
      }
    )
  }

  places.sorted()
}

// The value that's `share` of the way along. Both ends are exact.
pub fn between(from: F64, to: F64, share: F64) -> F64 {
  if share == 1.0 { to } else { from + (to - from) * share }
}

expect crossing(0.0, 1.0, x => x * x - 0.5).is_near((0.5).sqrt(), 2e-15)
expect crossing(0.0, 1.0, x => if x < 0.3 { -1e9 } else { 1e-9 }).is_near(0.3, 2e-15)
expect crossing(0.2, 0.4, x => x) == 0.2 and crossing(0.2, 0.4, x => x - 1.0) == 0.4
expect between(0.3, 0.9, 1.0) == 0.9

test "probes find both ends of a dip that's between two knots" {
  middle = each(0.001, 0.3, 0.49, 0.51, 0.999)
  under = probes([0.0, 0.5, 1.0], x => (x - middle).powi(2) - 1e-12)
    .filter(x => (x - middle).powi(2) <= 1e-12)
  expect under[0].is_near(middle - 1e-6, 1e-12)
  expect under[under.size - 1].is_near(middle + 1e-6, 1e-12)
}
