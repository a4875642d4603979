// Short ways to write the designs that tests use.
import ./design { Design }
import ./design_file

pub fn design_of(text: Str) -> Design {
  design_file.parse(text) catch mistake { panic("bad sample: {mistake.message}") }
}

// The lines for a cam with an ordinary rod. `details` has its shape, and anything else.
pub fn cam_lines(name: Str, details: Str, grams: Int = 50) -> Text {
  "cam {name}\n{details}\nweight {grams}\nguide-spacing 50\n"
}
