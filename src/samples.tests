// Short ways to write the designs that tests use.
import ./design { Cam, Design }
import ./design_file
import ./track { Track }

pub fn design_of(text: Str) -> Design {
  design_file.parse(text) catch mistake { panic("bad sample: {mistake.message}") }
}

pub fn track_of(cam: Cam) -> Track {
  Track(cam.path(), cam.rod.foot else panic("this rod has no foot"))
}

// The lines for a cam with an ordinary rod. `details` has its shape, and anything else.
pub fn cam_lines(name: Str, details: Str, grams: Int = 50, spacing: Int = 50) -> Text {
  "cam {name}\n{details}\nweight {grams}\nguide-spacing {spacing}\n"
}

// The lines for cams named c0, c1 and so on, each with its details and its weight.
pub fn numbered_cams(cams: [(Str, Int)], spacing: Int = 50) -> Text {
  List.filled_by(cams.size, i => cam_lines("c{i}", cams[i].0, cams[i].1, spacing)).join("")
}

const shapes = ["eccentric 30 10", "snail 20 30 2", "outline 40:25 140:40 150:40 180:25"]

pub type Shape = Int where 0 <= it < 3

pub type Grams = Int where 20 <= it <= 150

// Numbered cams, from a test's generated inputs.
pub fn drawn_cams(drawn: [(Shape, Grams)]) -> Text {
  numbered_cams(drawn.map(((shape, grams)) => (shapes[shape], grams)))
}
