// Cuts a foot's track into arcs, along which its rest has a steady acceleration. A rod can then be
// followed along one as exactly as it's followed through the air.
import ./design { Rod }
import ./foot { Contact }
import ./foot_guides { Load }
import ./outline { Point, Stretch }
import ./solve { between }
import ./track { Leg, Track }

// One end of an arc. `touched` is the angle along the cam's path at which the foot touches.
data End { turn: F64, height: F64, slope: F64, touched: F64, load: Load }

pub type Arc {
  start: End,
  end: End,
  pub readonly bend: F64,  // the change in slope for each radian
  pub readonly is_drop: Bool,
}

fn Arc.new(start: End, end: End, is_drop: Bool) -> Arc {
  radians = (end.turn - start.turn).to_radians()
  var chord = (end.height - start.height) / radians, most = F64.infinity()

  // An instant's chord may be mostly rounding, and its slopes so unlike that it could turn back.
  if end.turn - start.turn < track.instant {
    chord = chord.clamp(min(start.slope, end.slope), max(start.slope, end.slope))
    most = chord.abs()
  }

  // A parabola can't match both ends' slopes as well as their heights. We take the one that's
  // higher, so the foot stays out of the cam, and no joint between two arcs tosses the rod.
  bulge = min(max(start.slope - chord, chord - end.slope), most)
  Arc {
    start: End { ..start, slope: chord + bulge },
    end: End { ..end, slope: chord - bulge },
    bend: -2.0 * bulge / radians,
    is_drop,
  }
}

// Rounding can put an angle a hair outside its arc.
fn Arc.share_at(self, turn: F64) -> F64 {
  ((turn - @start.turn) / (@end.turn - @start.turn)).clamp(0.0, 1.0)
}

pub fn Arc.height_at(self, turn: F64) -> F64 {
  (share, radians) = (@share_at(turn), (@end.turn - @start.turn).to_radians())
  between(@start.height, @end.height, share)
    - 0.5 * @bend * radians * radians * share * (1.0 - share)
}

// The change in height for each radian.
pub fn Arc.slope_at(self, turn: F64) -> F64 { between(@start.slope, @end.slope, @share_at(turn)) }

pub fn Arc.touched_at(self, turn: F64) -> F64 {
  between(@start.touched, @end.touched, @share_at(turn))
}

// The torque on the cam for each newton that it holds the rod up with.
pub fn Arc.leverage_at(self, turn: F64) -> F64 {
  share = @share_at(turn)
  between(@start.load.torque, @end.load.torque, share)
    / between(@start.load.upward, @end.load.upward, share)
}

// The part of the arc that's within the turn from 0 to 360 degrees, with its heights as radii.
pub fn Arc.stretch(self) -> Stretch {
  (from, to) = (max(@start.turn, 0.0), min(@end.turn, 360.0))
  Stretch {
    start: Point { angle: from, radius: @height_at(from) },
    end: Point { angle: to, radius: @height_at(to) },
  }
}

// The arcs of one turn, from the one at 0 degrees to the one at 360. The rod must not jam.
pub fn arcs_of(track: Track, rod: Rod, friction: F64) -> List<Arc> {
  var arcs = List<Arc>()
  for lap in [-360.0, 0.0] {
    for leg in track.legs {
      if leg.end().turn + lap <= 0.0 or leg.start().turn + lap >= 360.0 { continue }
      ends = leg.knots().map(share => end_at(rod, friction, leg, leg.at(share), lap))
      for at in 1..ends.size {
        // Each arc starts just where the last one ended, whatever rounding did to their legs.
        start = End { ..ends[at - 1], turn: arcs.last()?.end.turn else ends[at - 1].turn }
        if max(start.turn, 0.0) < min(ends[at].turn, 360.0) {
          arcs.push(Arc(start, ends[at], leg.is_drop()))
        }
      }
    }
  }

  arcs
}

fn end_at(rod: Rod, friction: F64, leg: Leg, contact: Contact, lap: F64) -> End {
  End {
    turn: contact.turn + lap,
    height: contact.height,
    slope: contact.slope(),
    touched: contact.point.angle,
    load: foot_guides.load(rod, friction, leg, contact),
  }
}
