// Why `binds`, on a cam's path, agrees with the balance in binding.stet on the cam as it was drawn.
part of guides

spec fn is_usual(rod: Rod, friction: F64, radius: F64) -> Bool {
  0.0 <= friction <= 2.0
    and 0.001 <= rod.guide_spacing <= 1e5
    and 0.001 <= radius <= rod.guide_height <= 1e5
}

proof fn push_has_the_balance(rod: Rod, friction: F64, radius: F64, slope: F64) {
  require is_usual(rod, friction, radius), 0.0 < slope <= 1e15

  spec upward = push(rod, friction, radius, slope).upward
  spec loss = binding.loss(rod, friction, radius, slope)
  claim if loss >= rod.guide_spacing * radius * 1.000001 { upward <= 0.0 }
  claim if loss <= rod.guide_spacing * radius * 0.999999 { upward > 0.0 }
}

// `span` is the climb's, after it may have been mirrored.
proof fn slope_is_close(climb: binding.Climb, span: F64) {
  require 1e-20 <= climb.top - climb.bottom <= 1e5
  require 1e-7 <= climb.span <= 360.0, (span - climb.span).abs() <= 2e-13

  spec slope = (climb.top - climb.bottom) / span.to_radians()
  spec drawn = binding.steepness(climb)
  claim 0.0 < slope <= 1e15 and 0.0 < drawn <= 1e15
  claim 0.99999 * drawn <= slope <= 1.00001 * drawn
}

proof fn loss_is_close(rod: Rod, friction: F64, radius: F64, drawn: F64, slope: F64) {
  require is_usual(rod, friction, radius), 0.0 < slope <= 1e15, 0.0 < drawn <= 1e15
  require 0.99999 * drawn <= slope <= 1.00001 * drawn

  spec as_drawn = binding.loss(rod, friction, radius, drawn)
  spec loss = binding.loss(rod, friction, radius, slope)
  spec lift = binding.lift(rod, radius)
  claim if as_drawn >= 1.0001 * lift { loss >= lift * 1.000001 }
  claim if as_drawn <= 0.9999 * lift { loss <= lift * 0.999999 }
}

proof fn binds_as_drawn(cam: Cam, friction: F64, drawn: Stretch) {
  spec met = if cam.is_reversed() { drawn.mirrored() } else { drawn }
  claim if binding.must_bind(cam, friction, drawn) { binds(cam.rod, friction, met) }
  claim if binding.must_pass(cam, friction, drawn) { not binds(cam.rod, friction, met) }

  climb = binding.as_met(cam, drawn)
  if binding.is_in_range(cam.rod, friction, drawn)
      and climb.top > climb.bottom
      and climb.span > 0.0 {
    slope_is_close(climb, met.end.angle - met.start.angle)
    loss_is_close(cam.rod, friction, climb.bottom, binding.steepness(climb), met.slope())
    push_has_the_balance(cam.rod, friction, climb.bottom, met.slope())
  }
}
