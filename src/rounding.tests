expect to_fixed(1.04, 1, limit: 1.0) == "1.1"
expect to_fixed(1.0, 1, limit: 1.0) == "1.0"
expect to_fixed(1.14, 1, limit: 1.0) == "1.1"
expect to_fixed(1.045, 1, limit: 1.04) == "1.1"
expect to_fixed(0.02, 1, limit: 0.01) == "0.1"
expect to_fixed(9.994, 2, limit: 9.99) == "10.00"

type Thousandths = Int where 10 <= it <= 1_000_000_000
type Places = Int where 1 <= it <= 2

test "the least value over a limit is shown over it, and the limit itself is rounded as usual" (
  thousandths: Thousandths,
  places: Places,
) {
  limit = F64(thousandths) / 1000.0
  expect to_fixed(limit, places, limit) == limit.to_fixed(places)

  // This is the first figure with that many places that's above the limit.
  unit = (10).pow(3 - places)
  above = F64((thousandths / unit + 1) * unit) / 1000.0
  expect to_fixed(limit.nextafter(F64.infinity()), places, limit) == above.to_fixed(places)
}
