import ./resident
import ./ring { Spot }

type Height = Int where 1 <= it <= 50
type Speed = Int where -20 <= it <= 20

fn landing(flight: Flight) -> Vector {
  flight.in_town(flight.age_at_radius(drum.radius) else panic("it never lands"))
}

test "a straight line outside lands where a resident's forces say" (
  spot: Spot,
  height: Height,
  x: Speed,
  y: Speed,
) {
  from = drum.point_above(spot, F64(height))
  push = Vector { x: F64(x), y: F64(y) }
  flight = Flight.thrown(from, push)
  expected = resident.fall(from, push, drum.radius)
  age = flight.age_at_radius(drum.radius) else F64.infinity()
  expect min(age, 60.0).is_near(expected.age, 0.001)
  expect (flight.in_town(expected.age) - expected.position).length() < 0.005
}

// By hand, a drop from radius r lands R (tan a - a) behind, where cos a = r / R.
test "a drop from half the radius lands 39.239 meters against the spin" {
  flight = Flight.thrown(drum.point_above(100_000, drum.radius / 2.0))
  expect drum.spot_below(landing(flight)) == 100_000 - 39_239
}

// By hand, a jet as fast as the ground crosses a quarter of the drum while the drum turns 1 radian.
test "a jet straight up at 24 meters a second lands 32.704 meters with the spin" {
  flight = Flight.thrown(drum.point_above(0, 0.0), push: Vector { y: 24.0 })
  expect drum.spot_below(landing(flight)) == 32_704
}

test "a thing let go on the axis stays there" {
  flight = Flight.thrown(Vector {})
  expect flight.age_at_radius(drum.radius) is none
  expect flight.in_town(100.0).length() == 0.0
}

test "an aimed throw arrives" (from: Spot, to: Spot) {
  target = drum.point_above(to, 2.0)
  flight = Flight.aimed(drum.point_above(from, 1.0), target, 3.0)
  expect (flight.in_town(3.0) - target).length() < 1e-9
}

test "a trail is straight from outside and curved in town, and both end at the thing" (spot: Spot) {
  flight = Flight.thrown(drum.point_above(spot, 30.0))
  expect bend(flight, 1.0) < 1e-9
  expect bend(flight, 0.0) > 5.0
  for stillness in [0.0, 0.5, 1.0] {
    expect (flight.trail_at(4.0, 4.0, stillness) - flight.in_town(4.0)).length() < 1e-9
  }
}

// How far the middle of a trail is from the line between its ends.
fn bend(flight: Flight, stillness: F64) -> F64 {
  first = flight.trail_at(0.0, 4.0, stillness)
  chord = flight.trail_at(4.0, 4.0, stillness) - first
  (chord.cross(flight.trail_at(2.5, 4.0, stillness) - first) / chord.length()).abs()
}
