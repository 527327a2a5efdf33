import ./resident
import ./streets

fn jump_off(from: Place, along: Int = 0, up: Int = 0) -> Jump {
  Jump.off(from, (along, up), 100.0) else panic("she isn't in a lane")
}

fn off_the_lift(height: place.Height, up: Int = 0) -> Jump {
  jump_off(Place { spot: 75_000, height }, up: up)
}

test "from a street she keeps her walking speed, and can land across the seam" {
  (spot, along, mark, words) = each(
    (15_000, 0, 22_724, "1.9 s and landed 7.7 m with"),
    (115_000, 8_000, 128_305, "1.2 s and landed 13.3 m with"),
    (3_000, -8_000, 354_411, "3.5 s and landed 8.6 m against"),
  )
  jump = jump_off(Place { spot: Spot(spot) }, along: along)
  expect jump.mark == mark and jump.fall.report(101.0) == "You’re in the air."
  expect jump.fall.report(104.0) == "You flew for {words} the spin from where you jumped."
}

test "from a lift she keeps its speed, and has no push" {
  (height, up, seconds, mark) = each(
    (30_000, 0, "4.6", "28.0"),
    (30_000, 8_000, "5.0", "59.8"),
    (30_000, -8_000, "2.7", "41.8"),
    (41_000, 0, "8.6", "303.4"),
    (44_000, 0, "10.9", "251.5"),
    (46_000, 0, "13.2", "199.0"),
    (51_000, 0, "26.6", "240.7"),
  )
  jump = off_the_lift(place.Height(height), up: up)
  expect jump.seconds().to_fixed(1) == seconds and drum.meters(jump.mark).to_fixed(1) == mark
}

test "at the foot of a spoke, the lift that she's about to take adds nothing" {
  expect off_the_lift(0, up: 8_000) == off_the_lift(0)
}

test "from the hub she leaves down her own half, even if she was passing through" {
  (spot, mark) = each((75_000, 267_000), (255_000, 87_000))
  jump = jump_off(Place { spot: Spot(spot), height: hub_height }, up: each(0, 8_000, -8_000))
  expect jump.mark == mark
  expect jump.fall.report(108.0) == "You flew for 7.0 s, from the hub to the street."
}

test "a long flight is given its time, and can be more than a lap" {
  expect off_the_lift(44_000).fall.report(110.8) == "You’re in the air, on a flight of 11 s."
  expect off_the_lift(51_000).fall.report(127.0)
    == "You flew for 26.6 s and landed 554.3 m against the spin from where you jumped."
}

test "a step off a lift that has barely left the ground is given no distance" {
  expect off_the_lift(100).fall.report(101.0)
    == "You flew for 0.1 s and landed right below where you jumped."
}

// By hand, from r meters below the axis it takes √(56² - r²) / (0.41888 r) s, which is 30 at
// 4.4423.
test "a jump is too long from just over 30 s" {
  expect not off_the_lift(51_557).is_too_long() and off_the_lift(51_558).is_too_long()
  expect off_the_lift(52_000).refusal()
    == "You’d drift for 33 s. Jump from lower down, or from the hub."
}

// A Jump checks its start, and would panic. So these look for one that it would refuse.
test "a jump from any spot on a street goes just as far" {
  (along, drift) = each((0, 7_724), (8_000, 13_305), (-8_000, -8_589))
  for spot in 0..360_000 {
    expect jump_off(Place { spot: Spot(spot) }, along: along).mark
      == (spot + drift).floor_mod(360_000)
  }
}

test "a jump from any height ends later, with her hands 56 m from the axis" {
  up = each(0, 8_000, -8_000)
  for height in 1..=hub_height {
    jump = off_the_lift(place.Height(height), up: up)
    expect jump.seconds() > 0.0 and jump.fall.position(1e9).length().is_near(56.0, 1e-6)
  }
}

test "she comes down where and when a resident would expect" (
  street: streets.Street,
  near: Spot,
  height: place.Height,
) {
  (spot, speed) = (streets.nearest_spoke(street, near), each(0, 8, -8))
  jump =
    jump_off(Place { spot, depth: street * 30_000, height }, along: speed * 1000, up: speed * 1000)
  push = match height {
    0 => Vector { x: F64(speed), y: 12.0 }
    56_000 => Vector { y: -8.0 }
    else => Vector { y: F64(speed) }
  }

  (start, angle) = (Vector { y: F64(height) / 1000.0 - 56.0 }, drum.angle_of(spot))
  body = resident.fall(start.turned(angle), push.turned(angle), 56.0)
  expect jump.is_too_long() == (body.age > 30.0)
  if jump.is_too_long() { return }
  expect jump.seconds().is_near(body.age, 0.001)
  expect ring.distance(jump.mark, drum.spot_below(body.position)) <= 20
  expect jump.landing() == Place { spot: jump.mark, depth: street * 30_000 }
}
