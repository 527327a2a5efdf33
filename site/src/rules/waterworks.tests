import ./houses
import ./resident
import ./ring

test "every stream in town lands in its basin, by a resident's own sums" {
  waterfall = each(Cascade.all).waterfall()
  for stream in waterfall.streams {
    start = stream.flight.start
    push = stream.flight.velocity - drum.velocity_at(start)
    landing = drum.spot_below(resident.fall(start, push, drum.radius - 0.6).position)
    expect waterfall.basin.holds(landing)
    expect ring.distance(landing, stream.landing) < 20
  }
}

test "every basin is of a sensible size, and on a green clear of the lanes" {
  cascade = each(Cascade.all)
  basin = cascade.waterfall().basin
  expect basin.width < 8_000
  expect houses.is_green(cascade.street, basin.start / 30_000)
  expect basin.start % 30_000 > 2_000 and basin.start % 30_000 + basin.width < 28_000
}

test "what rises lands with the spin, what falls lands against it, and the boomerang comes home" {
  expect Cascade.fountain.waterfall().drift() > 10.0
  expect Cascade.falls.waterfall().drift() < -10.0
  expect Cascade.spiral.waterfall().drift() < -180.0
  expect Cascade.boomerang.waterfall().drift().abs() < 0.2
}
