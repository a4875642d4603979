// An automaton, as its maker describes it. Lengths are in millimeters.
import ./foot { Foot }
import ./gears { Count, Ratio }
import ./outline { Outline }

pub type Degrees = Int where 0 <= it < 360

// Crank turns a minute.
pub type Speed = Int where 1 <= it <= 1000

// The tooth counts of two gears that touch.
pub data Mesh { driver: Count, driven: Count }

// `meshes` are the pairs of gears between the crank and this shaft.
pub data Shaft { name: Text, ratio: Ratio, meshes: List<Mesh> }

pub fn Shaft.turns_backward(self) -> Bool { @meshes.size % 2 == 1 }

// Whether a shaft has made a whole number of turns, by the teeth alone.
pub spec fn Shaft.is_home_after(self, crank_turns: Int) -> Bool {
  crank_turns * driving_teeth(@meshes) % driven_teeth(@meshes) == 0
}

pub spec fn Shaft.has_true_ratio(self) -> Bool {
  @ratio.shaft_turns * driven_teeth(@meshes) == @ratio.crank_turns * driving_teeth(@meshes)
}

pub spec fn driving_teeth(meshes: [Mesh]) -> Int {
  claim result >= 1

  last = meshes.last() else return 1
  driving_teeth(meshes[..meshes.size - 1]) * last.driver
}

pub spec fn driven_teeth(meshes: [Mesh]) -> Int {
  claim result >= 1

  last = meshes.last() else return 1
  driven_teeth(meshes[..meshes.size - 1]) * last.driven
}

// A rod rests on top of its cam, and slides in two guides above it. With no foot, it's pointed.
pub data Rod {
  grams: F64,
  guide_spacing: F64,
  guide_height: F64,  // from the center of the shaft to the lower guide
  foot: Foot? = none,
}

// Whether the foot is all below the guide, wherever it rests on the cam. A roller is a whole
// circle, and a round foot is the lower half of one. A file can't give a radius that's anywhere
// near the limit.
pub spec fn Rod.has_room(self, outline: Outline) -> Bool {
  highest = outline.highest()
  reach = match @foot {
    some(Foot { kind: :roller, width }) => highest + width
    some(Foot { kind: :round, width }) => highest + width / 2.0
    else => highest
  }

  if highest.abs() <= 1e9 { reach < @guide_height }
}

pub data Cam {
  name: Text,
  shaft: Shaft,
  outline: Outline,
  is_flipped: Bool = false,
  rotation: Degrees = 0,   // how far ahead it's fixed, in the direction that its shaft turns
  is_glued: Bool = false,  // Its rotation is fixed for good.
  rod: Rod,
  group: Int,  // Cams that move together share this, which is the position of one of them.
}

pub data Design {
  shafts: List<Shaft>,  // the crank, and then one for each pair of gears
  cams: List<Cam>,
  cycle: Count,         // in crank turns
  speeds: List<Speed>,  // slowest first
  friction: F64,
  bounce: F64,  // the share of its speed that a rod keeps when it lands
  handle_length: F64,
  max_effort: F64,  // in newtons at the handle
  max_jump: F64,
}
  where max_jump >= 0.0,
    speeds.size > 0,
    every fast in 0..speeds.size {
      every slow in 0..fast { speeds[slow] < speeds[fast] }
    },
    every cam in cams {
      cycle % cam.shaft.ratio.crank_turns == 0 and 0 <= cam.group < cams.size
    }

// Whether the angles of the outline pass under the rod in decreasing order.
pub fn Cam.is_reversed(self) -> Bool { @shaft.turns_backward() != @is_flipped }

// The outline in the order that it passes under the rod.
pub fn Cam.path(self) -> Outline {
  if @is_reversed() { @outline.mirrored() } else { @outline }
}

// Converts an angle along `path` to the angle that its maker wrote.
pub fn Cam.drawn_angle(self, angle: F64) -> F64 {
  if @is_reversed() { 360.0 - angle } else { angle }
}

// How many turns a cam makes in the cycle.
pub fn Design.turns_of(self, cam: Cam) -> Int {
  @cycle / cam.shaft.ratio.crank_turns * cam.shaft.ratio.shaft_turns
}
