// Where a foot rests on its cam, all through a turn.
//
// A foot can touch each stretch and each corner only at moments that follow from its shape. Those
// make a leg, and at each moment the foot rests on the highest leg. Nothing is sampled, so no spike
// is too thin to be met, and no touch is too brief.
import ./foot { Contact, Foot }
import ./outline { Outline, Point, Stretch }
import ./solve { between }

// Over fewer degrees than this, rounding hides how a foot's height curves.
pub const instant = 1e-7

// The tilts between which a foot rocks over a corner.
data Rocking { from: F64, to: F64 }

// A time for which a foot touches one stretch, or that stretch's top corner. All through it, the
// rod only rises, only falls or stays level, as the stretch does.
pub type Leg {
  pub readonly foot: Foot,
  pub readonly stretch: Stretch,
  corner: Rocking? = none,
  ledge: Int? = none,  // which ledge's drop this is, counted from the start of the track
  lap: F64,            // 360 once the track has passed 0 degrees

  // The part of the stretch or the rocking that's touched, as shares of it.
  pub readonly from: F64 = 0.0,
  pub readonly to: F64 = 1.0,
}

pub fn Leg.at(self, share: F64) -> Contact {
  (start, end) = (@stretch.start, @stretch.end)
  (point, tilt) = if @corner is some(rocking) {
    (if @stretch.rise() > 0.0 { end } else { start }, between(rocking.from, rocking.to, share))
  } else {
    radius = between(start.radius, end.radius, share)
    (Point { angle: between(start.angle, end.angle, share), radius }, @stretch.tilt_at(radius))
  }

  Contact { ..@foot.contact(Point { ..point, angle: point.angle + @lap }, tilt), point }
}

pub fn Leg.is_drop(self) -> Bool { @ledge is not none }

pub fn Leg.start(self) -> Contact { @at(@from) }

pub fn Leg.end(self) -> Contact { @at(@to) }

fn Leg.share_at(self, turn: F64) -> F64 {
  solve.crossing(@from, @to, share => @at(share).turn - turn)
}

// Shares from one end of the leg to the other. Between two neighbors, the foot's height is all but
// a parabola, and its push changes evenly.
pub fn Leg.knots(self) -> List<F64> {
  var knots: List<F64> = [@from], ahead: List<F64> = [@to]
  while ahead.last() is some(next) {
    last = knots[knots.size - 1]
    middle = between(last, next, 0.5)
    if @stretch.rise() != 0.0 and last < middle < next and not are_close(@at(last), @at(next)) {
      ahead.push(middle)
    } else {
      knots.push(next)
      _ = ahead.pop()
    }
  }

  knots
}

fn are_close(first: Contact, last: Contact) -> Bool {
  degrees = last.turn - first.turn
  if degrees < instant { return true }
  scale = first.point.radius + first.slope().abs()
  chord = (last.height - first.height) / degrees.to_radians()
  degrees <= 0.5
    and first.slope().is_near(last.slope(), 0.02 * scale)
    and chord.is_near((first.slope() + last.slope()) / 2.0, 1e-5 * scale)
}

// The legs run for one turn, from when the cam's highest point is under the rod. So the last ones
// may be past 360 degrees.
pub type Track { pub readonly legs: List<Leg> }

pub fn Track.new(path: Outline, foot: Foot) -> Track {
  stretches = path.stretches
  top = stretches.find_max_by(stretch => stretch.start.radius) else panic("a path has stretches")
  var track = Track { legs: [] }, depths = List<F64>()
  for count in top..top + stretches.size {
    here = count % stretches.size
    (behind, ahead) = ((here - 1).floor_mod(stretches.size), (here + 1) % stretches.size)
    var whole = Leg { foot, stretch: stretches[here], lap: if here < top { 360.0 } else { 0.0 } }
    if path.is_ledge(here) {
      // Ledges in a row make one.
      if not path.is_ledge(behind) { depths.push(0.0) }
      depths[depths.size - 1] -= whole.stretch.rise()
      whole.ledge = depths.size - 1
    }

    for leg in legs_on(whole, stretches[behind], stretches[ahead]) { track.add(leg) }
  }

  track.stop_at(stretches[top].start.angle + 360.0)
  Track { legs: within_depths(track.legs, depths) }
}

// A foot can fall further on a ledge's corner than the ledge is deep. The rest is a gentler fall.
fn within_depths(legs: [Leg], take depths: List<F64>) -> List<Leg> {
  var parts = List<Leg>()
  for leg in legs {
    ledge = leg.ledge else {
      parts.push(leg)
      continue
    }

    bottom = leg.start().height - depths[ledge]
    share = solve.crossing(leg.from, leg.to, share => bottom - leg.at(share).height)
    if share > leg.from { parts.push(Leg { ..leg, to: share }) }
    if share < leg.to or share == leg.from { parts.push(Leg { ..leg, from: share, ledge: none }) }
    depths[ledge] = max(leg.end().height - bottom, 0.0)
  }

  parts
}

// The legs of a whole stretch and its top corner, in order. A corner that's hollow has none.
fn legs_on(whole: Leg, before: Stretch, after: Stretch) -> List<Leg> {
  (foot, stretch) = (whole.foot, whole.stretch)
  var legs = List<Leg>()
  first = rocking_over(foot, before, stretch)
  if first.to < min(first.from, 0.0) {
    legs.push(Leg { ..whole, corner: Rocking { ..first, from: min(first.from, 0.0) } })
  }

  if edge_share(foot, stretch) is some(share) {
    legs.extend([Leg { ..whole, to: share }, Leg { ..whole, from: share }])
  } else {
    legs.push(whole)
  }

  last = rocking_over(foot, stretch, after)
  if last.from > max(last.to, 0.0) {
    legs.push(Leg { ..whole, corner: Rocking { ..last, to: max(last.to, 0.0) } })
  }

  legs
}

fn rocking_over(foot: Foot, before: Stretch, after: Stretch) -> Rocking {
  radius = after.start.radius
  Rocking {
    from: foot.facing(radius, before.tilt_at(radius)),
    to: foot.facing(radius, after.tilt_at(radius)),
  }
}

// Where a stretch passes between a plate's face and its edge, if it does.
fn edge_share(foot: Foot, stretch: Stretch) -> F64? {
  if foot.kind is not :flat or stretch.slope().abs() <= foot.half_width() { return none }
  radius = foot.half_width() / (1.0 - (foot.half_width() / stretch.slope()).powi(2)).sqrt()
  share = (radius - stretch.start.radius) / stretch.rise()
  if 0.0 < share < 1.0 { share } else { none }
}

// A leg that's further along the path can overtake the ones before it, but they never overtake it.
fn Track.add(edit self, leg: Leg) {
  if @clearance(leg.end()) <= 0.0 { return }
  from = solve.crossing(leg.from, leg.to, share => @clearance(leg.at(share)))
  @stop_at(leg.at(from).turn)
  @legs.push(Leg { ..leg, from })
}

// How far a contact is above the legs so far. Where there's none, only the sign means anything.
fn Track.clearance(self, contact: Contact) -> F64 {
  if @legs.last() is some(last) and last.end().turn <= contact.turn { return 1.0 }
  at = @legs.partition_point(leg => leg.end().turn <= contact.turn)
  leg = @legs.get(at) else return 1.0
  if contact.turn < leg.start().turn {
    return if at == 0 { -1.0 } else { 1.0 }
  }

  // A tie goes to the earlier leg, whatever rounding does to a height or a turn. Round numbers can
  // put a wall's top just level with a plate, and a climb can start on a spike that's hiding it.
  under = leg.at(leg.share_at(contact.turn))
  contact.height - under.height - (1e-12 * under.height + 1e-14 * under.slope().abs())
}

fn Track.stop_at(edit self, turn: F64) {
  while @legs.last() is some(last) and last.start().turn > turn { _ = @legs.pop() }
  if edit @legs.last() is some(last) and last.end().turn > turn { last.to = last.share_at(turn) }
}

// The same legs, starting with those that touch the path just past 0 degrees.
pub fn Track.legs_in_path_order(self) -> List<Leg> { @legs.sorted_by(leg => -leg.lap) }

pub fn Track.lowest(self) -> F64 {
  @legs.map(leg => leg.start().height).min() else panic("a track has legs")
}

// The height at which the foot rests when `angle`, from 0 to 360, is under the rod.
pub fn Track.height_at(self, angle: F64) -> F64 {
  turn = if angle < @legs[0].start().turn { angle + 360.0 } else { angle }
  leg = @legs.last_where(leg => leg.start().turn <= turn) else panic("a track covers a turn")
  leg.at(leg.share_at(turn)).height
}

// Whether the cam ever lifts a plate by its edge.
pub fn Track.scrapes(self) -> Bool {
  @legs.any(leg => leg.foot.kind is :flat and leg.at(between(leg.from, leg.to, 0.5)).grade > 0.0)
}
