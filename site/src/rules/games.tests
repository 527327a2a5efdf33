test "the ball goes from one player's hands to the other's, and back" {
  for (seconds, spot) in [(0.0, 7_000), (2.199999, 23_000), (2.200001, 23_000), (4.399999, 7_000)] {
    (flight, age) = ball_at(seconds)
    expect drum.spot_below(flight.in_town(age)) == spot
  }
}

// By hand, the chords span 0.9215 ± 0.2793 radians of a circle whose radius is 56.
test "the throw with the spin has to go much higher" {
  expect peak_height(throws[0]).is_near(11.09, 0.01)
  expect peak_height(throws[1]).is_near(4.16, 0.01)
}

test "the moon circles the town against the spin, once a turn, on one unbroken flight" {
  expect drum.spot_below(moon_from(1.0).start) == 336_000
  expect (moon_from(2.0).in_town(15.0) - moon_from(2.0).start).length() < 1e-9
  expect (moon_from(2.0).in_town(5.0) - moon_from(7.0).start).length() < 1e-9
}

test "the ball and the moon are on flights that the proofs cover, at any time" (hundredths: u32) {
  seconds = F64(hundredths) / 100.0
  (flight, age) = ball_at(seconds)
  expect throws.has(flight) and 0.0 <= age < throw_seconds
  expect moon_from(seconds).starts_above(drum.radius)
}
