// How a cam's push on a foot is shared between lifting its rod and pressing it against the guides,
// and where that makes it bind. Unlike a point's, this push can be off center.
import ./design { Rod }
import ./foot { Contact, Foot }
import ./guides { Jam, Jamming, Remedy }
import ./outline { Stretch }
import ./solve
import ./track { Leg, Track }

// The cam's push on the foot, on a common scale. `moment` is how it turns the rod about the lower
// guide.
data Force { sideways: F64, up: F64, moment: F64 }

fn Force.new(rod: Rod, foot: Foot, friction: F64, contact: Contact) -> Force {
  grip = if foot.kind is :roller { 0.0 } else { friction }
  (sideways, up) = (contact.grade + grip, 1.0 - grip * contact.grade)
  Force { sideways, up, moment: sideways * (rod.guide_height - contact.up) - up * contact.across }
}

// `torque` holds back the cam, and `upward` is what's left for the rod after the guides' friction.
pub data Load { torque: F64, upward: F64 }

pub fn load(rod: Rod, friction: F64, leg: Leg, contact: Contact) -> Load {
  force = Force(rod, leg.foot, friction, contact)
  on_upper_guide = force.moment / rod.guide_spacing
  drag = friction * (on_upper_guide.abs() + (force.sideways + on_upper_guide).abs())
  Load {
    torque: force.sideways * contact.up + force.up * contact.across,
    upward: force.up - leg.stretch.rise().sign() * drag,
  }
}

// Solves `load` for the spacing that leaves nothing upward.
fn remedy(rod: Rod, friction: F64, leg: Leg, contact: Contact) -> Remedy {
  if leg.stretch.is_vertical() { return :no_wall }
  Force { sideways, up, moment } = Force(rod, leg.foot, friction, contact)
  most = up / friction  // that the guides can be pressed
  if not (most > sideways) { return :gentler_climb }
  :wider_guides(2.0 * max(moment / (most - sideways), -moment / (most + sideways)))
}

// A part of one leg along which a foot binds.
pub data Bind { from: Contact, to: Contact, remedy: Remedy }

// These are in order along the cam's path.
pub fn binds(rod: Rod, friction: F64, track: Track) -> List<Bind> {
  climbs = track.legs_in_path_order().filter(leg => leg.stretch.rise() > 0.0)
  climbs.flat_map(leg => binds_on(rod, friction, leg))
}

fn binds_on(rod: Rod, friction: F64, leg: Leg) -> List<Bind> {
  var found = List<Bind>(), was_binding = false
  for share in solve.probes(leg.knots(), share => load(rod, friction, leg, leg.at(share)).upward) {
    contact = leg.at(share)
    is_binding = load(rod, friction, leg, contact).upward <= 0.0
    if is_binding {
      var bind = Bind { from: contact, to: contact, remedy: remedy(rod, friction, leg, contact) }
      if was_binding and found.pop() is some(before) { bind = before.joined(bind) }
      found.push(bind)
    }

    was_binding = is_binding
  }

  found
}

fn Bind.joined(self, next: Bind) -> Bind {
  Bind { from: @from, to: next.to, remedy: guides.stronger(@remedy, next.remedy) }
}

// Whether the rod binds without a break, or binds again within the degree that places are given to.
fn Bind.runs_into(self, next: Bind) -> Bool {
  @to.turn.is_near(next.from.turn, 1e-9) or next.from.point.angle - @to.point.angle <= 1.0
}

// A foot may bind on just a corner, which makes a stretch with no length.
pub fn jamming(rod: Rod, friction: F64, track: Track) -> Jamming {
  found = binds(rod, friction, track)
  stretches = found.map(bind => Stretch { start: bind.from.point, end: bind.to.point })
  Jamming { jams: find_jams(found), stretches }
}

fn find_jams(found: [Bind]) -> List<Jam> {
  claim result.is_empty() == found.is_empty()

  var runs = List<Bind>()
  for bind in found {
    if edit runs.last() is some(run) and run.runs_into(bind) {
      run = run.joined(bind)
    } else {
      runs.push(bind)
    }
  }

  runs.map(run => Jam { from: run.from.point.angle, to: run.to.point.angle, remedy: run.remedy })
}
