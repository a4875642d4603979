// A second account of rods with feet, for tests to compare with.
//
// It finds where a foot rests by searching the outline afresh at each angle. It's written from the
// rules in README.md and NOTES.md, and like model.tests it must import nothing from the program.
import ./model { Corner, Figure, Motion, Toy }

// `kind` is flat, round or roller.
pub data Shoe { kind: Text, width: F64 }

pub fn Shoe.line(self) -> Text { "foot {@kind} {@width}" }

// The same figure, with its guide raised if that isn't 1 mm above this foot's reach.
pub fn Shoe.make_room(self, figure: Figure) -> Figure {
  top = figure.corners.map(corner => corner.radius).max() else panic("a cam has corners")
  tall = match @kind {
    "roller" => @width
    "round" => @width / 2.0
    else => 0.0
  }

  Figure { ..figure, guide_height: max(figure.guide_height, top + tall + 1.0) }
}

// A part of the edge between two corners, by the degrees of the cam at which they pass the rod.
data Side { from: Corner, to: Corner }

fn Side.rise(self) -> F64 { @to.radius - @from.radius }

fn Side.corner_at(self, share: F64) -> Corner {
  Corner {
    angle: @from.angle + (@to.angle - @from.angle) * share,
    radius: @from.radius + @rise() * share,
  }
}

// A foot, and five turns of its cam's edge in the order that they pass.
pub data Pair { shoe: Shoe, sides: List<Side> }

pub fn Pair.new(figure: Figure, shoe: Shoe) -> Pair {
  var corners = List<Corner>()
  for lap in -2..3 {
    for corner in if figure.marks_count_up() { figure.corners } else { figure.corners.reversed() } {
      angle = if figure.marks_count_up() { corner.angle } else { 360.0 - corner.angle }
      corners.push(Corner { ..corner, angle: angle + 360.0 * F64(lap) })
    }
  }

  corners.dedup()
  Pair {
    shoe,
    sides: List.filled_by(corners.size - 1, i => Side { from: corners[i], to: corners[i + 1] }),
  }
}

// Where a point of the cam is, once that has turned by `turn`. It comes from where x is above 0.
fn place(corner: Corner, turn: F64) -> (F64, F64) {
  lead = (corner.angle - turn).to_radians()
  (corner.radius * lead.sin(), corner.radius * lead.cos())
}

// How high the foot has to be to clear one point. It's none if the point isn't under the foot.
fn Shoe.height_over(self, corner: Corner, turn: F64) -> F64? {
  ((x, y), half) = (place(corner, turn), @width / 2.0)
  if x.abs() > half { return none }
  if @kind == "flat" { y } else { y + (half * half - x * x).sqrt() - half }
}

// The most that any of many points along the edge asks for. This takes no view of where the foot
// touches, so it's a check that the foot isn't inside the cam.
pub fn Pair.least_height(self, turn: F64) -> F64 {
  var least = 0.0
  for side in @sides.filter(side => side.to.angle > turn - 90.0 and side.from.angle < turn + 90.0) {
    for part in 0..=100 {
      least = max(least, @shoe.height_over(side.corner_at(F64(part) / 100.0), turn) else 0.0)
    }
  }

  least
}

// `share` is how far along that side the foot touches.
pub data Rest { height: F64, side: Int, share: F64 }

pub fn Pair.rest(self, turn: F64) -> Rest {
  var best = Rest { height: 0.0, side: 0, share: 0.0 }
  for index, side in @sides {
    // A climb can only hold the foot up before it passes the rod, and a fall only after.
    from = max(side.from.angle, if side.rise() > 0.0 { turn } else { turn - 90.0 })
    to = min(side.to.angle, if side.rise() < 0.0 { turn } else { turn + 90.0 })
    if from > to or max(side.from.radius, side.to.radius) < best.height { continue }
    span = side.to.angle - side.from.angle
    (low, high) = if span == 0.0 {
      (0.0, 1.0)
    } else {
      ((from - side.from.angle) / span, (to - side.from.angle) / span)
    }

    for share in [low, high] + near_peak(low, high, share => @score(side, share, turn)) {
      height = @shoe.height_over(side.corner_at(share), turn) else continue
      if height > best.height { best = Rest { height, side: index, share } }
    }
  }

  best
}

// Beside the foot, this leads a search back toward the rod.
fn Pair.score(self, side: Side, share: F64, turn: F64) -> F64 {
  corner = side.corner_at(share)
  @shoe.height_over(corner, turn) else (-@shoe.width - place(corner, turn).0.abs())
}

// Two numbers that are close either side of where `f` is greatest.
fn near_peak(low: F64, high: F64, f: fn(F64) -> F64) -> List<F64> {
  var (from, to) = (low, high)
  var (left, right) = (to - (to - from) * 0.618034, from + (to - from) * 0.618034)
  var (at_left, at_right) = (f(left), f(right))
  for _ in 0..60 {
    if at_left < at_right {
      (from, left, at_left) = (left, right, at_right)
      right = left + (to - left) * 0.381966
      at_right = f(right)
    } else {
      (to, right, at_right) = (right, left, at_left)
      left = right - (right - from) * 0.381966
      at_left = f(left)
    }
  }

  [from, to]
}

// How the rod moves at one angle, and the torque on the cam for each newton that holds the rod up.
// `lift` is the share of the push that's left to do that.
pub data Balance { slope: F64, lift: F64, arm: F64, is_on_wall: Bool }

pub fn Pair.balance(self, figure: Figure, friction: F64, turn: F64, rest: Rest) -> Balance {
  side = @sides[rest.side]
  corner = side.corner_at(rest.share)
  ((x, y), half) = (place(corner, turn), @shoe.width / 2.0)
  incline = if @shoe.kind != "flat" {
    (x / half).asin()
  } else if x.abs() < half * (1.0 - 1e-7) or rest.share == 0.0 or rest.share == 1.0 {
    0.0
  } else {
    side.rise().atan2(corner.radius * (side.to.angle - side.from.angle).to_radians()) - x.atan2(y)
  }

  // A push of one newton leans downstream. Each guide's load balances the moments about the other.
  lean = incline + if @shoe.kind == "roller" { 0.0 } else { friction.atan() }
  (push_x, push_y) = (-lean.sin(), lean.cos())
  loads = [figure.guide_height, figure.guide_height + figure.guide_spacing].map(
    guide => (x * push_y - (y - guide) * push_x).abs() / figure.guide_spacing
  )
  slope = x + y * incline.tan()
  sense = if slope.abs() < 1e-4 { 0.0 } else { slope.sign() }
  lift = push_y - sense * friction * loads.sum()
  Balance {
    slope: slope * sense.abs(),
    lift,
    arm: (x * push_y - y * push_x) / lift,
    is_on_wall: @sides.any(wall => {
      wall.rise() > 0.0
        and wall.from.angle == wall.to.angle
        and wall.to.angle.is_near(corner.angle, 1e-6)
    }),
  }
}

// The angle along the cam's path at which the foot touches.
pub fn Pair.touched(self, rest: Rest) -> F64 {
  @sides[rest.side].corner_at(rest.share).angle.floor_mod(360.0)
}

fn Side.is_ledge(self) -> Bool {
  -@rise() > (3.0).sqrt() * @from.radius * (@to.angle - @from.angle).to_radians()
}

// The first side and the depth of the ledge that a foot is touching, or whose top corner it is.
fn Pair.ledge_at(self, rest: Rest) -> (Int, F64)? {
  var first = if rest.share > 1.0 - 1e-9 { rest.side + 1 } else { rest.side }
  if not @sides[first].is_ledge() { return none }
  var last = first
  while @sides[first - 1].is_ledge() { first -= 1 }
  while @sides[last + 1].is_ledge() { last += 1 }
  (first, @sides[first].from.radius - @sides[last].to.radius)
}

// The cam at the end of a small step. `drop` is how much of that step's fall was a ledge's.
data Frame { height: F64, drop: F64, balance: Balance }

// One turn's frames. This starts a quarter turn early, so as to have met each ledge at its top.
fn Pair.frames(self, figure: Figure, friction: F64, per_degree: Int) -> List<Frame> {
  var frames = List<Frame>(), used = Map<Int, F64>()
  for count in -90 * per_degree..360 * per_degree {
    turn = F64(count + 1) / F64(per_degree) - 1e-9
    rest = @rest(turn)
    var drop = 0.0
    if @ledge_at(rest) is some((first, depth)) and frames.last() is some(before) {
      edit so_far = used.get_or_insert(first, 0.0)
      drop = min(max(before.height - rest.height, 0.0), depth - so_far)
      so_far += drop
    }

    frames.push(Frame {
      height: rest.height,
      drop,
      balance: @balance(figure, friction, turn, rest),
    })
  }

  frames.split_off(90 * per_degree)
}

// Follows the rod of a cam that's on the crank through its run-up and one more turn, in steps that
// are small enough for each landing to wait until one ends. `per_degree` must be even.
pub fn Pair.motion(self, toy: Toy, speed: Int, per_degree: Int) -> Motion {
  figure = toy.figures[0]
  frames = @frames(figure, toy.friction, per_degree)
  (g, dt) = (9806.65, 1.0 / F64(6 * speed * per_degree))
  var motion = Motion { heights: [], efforts: List.filled(9 + 720, 0.0) }
  var surface = frames[(figure.rotation * per_degree - 1).floor_mod(frames.size)].height
  var height = surface, velocity = 0.0, rebound = 0.0, hollow = 0.0, allowance = 0.0
  var was_flying = false
  for count in -frames.size..frames.size {
    frame = frames[(count + figure.rotation * per_degree).floor_mod(frames.size)]
    fall = surface - frame.height
    (height, velocity) = (height + velocity * dt - g * dt * dt / 2.0, velocity - g * dt)
    surface = frame.height
    half = count.floor_div(per_degree / 2)
    if height > surface {
      was_flying = was_flying or height > surface + 1e-6
      slope_excused = min(fall - frame.drop, allowance)
      hollow = max(hollow + frame.drop + slope_excused, 0.0)
      allowance += frame.drop - max(slope_excused, 0.0)
    } else {
      impact = max(frame.balance.slope * (6.0 * F64(speed)).to_radians() - velocity, 0.0)
      kept = if was_flying and toy.bounce * impact >= 30.0 { toy.bounce * impact } else { 0.0 }
      (height, velocity, rebound) = (surface, velocity + impact + kept, kept * kept / (2.0 * g))
      (hollow, allowance, was_flying) = (0.0, 0.0, false)
      if edit motion.efforts.get(half + 9) is some(effort) {
        newtons = figure.grams * 1e-6 * (impact + kept) / (dt * F64(per_degree / 2))
        effort += newtons * frame.balance.arm / toy.handle
      }
    }

    if count < 0 { continue }
    motion.jump = max(motion.jump, height - surface - hollow - rebound)
    motion.bounce = max(motion.bounce, rebound)
    if (count + 1) % (per_degree / 2) == 0 { motion.heights.push(height) }
  }

  motion
}
