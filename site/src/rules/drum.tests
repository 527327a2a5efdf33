test "a spot is found again below any point that's above it" (spot: Spot) {
  expect spot_below(point_above(spot, each(0.0, 50.0))) == spot
}

test "the ground at the bottom of the drum moves to the right at 24 meters a second" {
  velocity = velocity_at(point_above(0, 0.0))
  expect velocity.x.is_near(24.0, 1e-9) and velocity.y.is_near(0.0, 1e-9)
}

expect point_above(90_000, 0.0).x.is_near(57.2958, 1e-4)
expect shortest(1.5 * pi).is_near(-0.5 * pi, 1e-9)
