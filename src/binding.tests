import ./samples { design_of }
import ./toys

// Outside those ranges, the claims that use them would say nothing.
fn expect_in_range(text: Str) {
  sample = design_of(text)
  for cam in sample.cams {
    expect cam.outline.stretches.all(stretch => is_in_range(cam.rod, sample.friction, stretch))
  }
}

test "a design that's read is in range" (seed: u64) { expect_in_range(toys.any_toy(seed).file()) }

test "so is one at the limits of a design file" {
  shape = each(
    "outline 0.000001:0.01 0.0000014:10000 359.999998:0.01 359.999999:10000",
    "outline 0:0.01 0:0.010000000000000002 360:0.01",
    "snail 0.01 10000 360",
    "eccentric 10000 9999.98",
    "eccentric 0.02 0.01",
  )
  rod = "weight 1\nguide-spacing {each("0.01", "10000")}"
  expect_in_range("friction {each(0, 2)}\ncam a\n{shape}\n{rod}")
}
