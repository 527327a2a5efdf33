import ./resident

type Height = Int where 2 <= it <= 40

test "a basin is where a resident's forces bring each stream down" (spot: Spot, height: Height) {
  spout = drum.point_above(spot, F64(height))
  waterfall = Waterfall(Flight.thrown(spout), Vector { x: 0.3 })
  for push in [-0.3, 0.0, 0.3] {
    drop = resident.fall(spout, Vector { x: push }, drum.radius - 0.6)
    expect waterfall.basin.holds(drum.spot_below(drop.position))
  }
}

// By hand, it's R (tan a - a), where cos a = (R - 20) / (R - 0.6).
test "a 20 meter fall misses the foot of its tower by 16.7 meters, and so does its basin" {
  waterfall = Waterfall(Flight.thrown(drum.point_above(5_000, 20.0)), Vector { x: 0.3 })
  expect waterfall.drift().is_near(-16.73, 0.01)
  expect ring.distance(waterfall.basin.middle(), 348_270) < 50
  expect not waterfall.basin.holds(5_000)
}
