// Rounds the figures that have a limit, which are jumps and efforts.

// Rounds to the nearest, or up if that would show a value that's over its limit as within it.
pub fn to_fixed(value: F64, places: Int, limit: F64) -> Text {
  nearest = value.to_fixed(places)
  shown = nearest.to_float() else panic("a figure is a number")
  if shown <= limit < value { (shown + (0.1).powi(places)).to_fixed(places) } else { nearest }
}
