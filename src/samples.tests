// Short ways to write the designs that tests use.
import ./design { Design }
import ./design_file

pub fn design_of(text: Str) -> Design {
  design_file.parse(text) catch mistake { panic("bad sample: {mistake.message}") }
}

// The lines for a cam with an ordinary rod. `details` has its shape, and anything else.
pub fn cam_lines(name: Str, details: Str, grams: Int = 50, spacing: Int = 50) -> Text {
  "cam {name}\n{details}\nweight {grams}\nguide-spacing {spacing}\n"
}

// The lines for cams named c0, c1 and so on, each with its details and its weight.
pub fn numbered_cams(cams: [(Str, Int)], spacing: Int = 50) -> Text {
  List.filled_by(cams.size, i => cam_lines("c{i}", cams[i].0, cams[i].1, spacing)).join("")
}
