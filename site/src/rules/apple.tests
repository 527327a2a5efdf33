import ./place { Destination, hub_height }

fn up_the_spoke(height: place.Height) -> Visitor {
  var visitor = Visitor(75_000)
  visitor.head_for(Destination { street: 0, spot: 75_000, height })
  while visitor.errand != :resting { _ = visitor.step(10_000) }
  visitor
}

fn dropped_by(visitor: Visitor, push: Vector = Vector {}) -> Fall {
  Apple.from_hand(visitor, push, 100.0)?.fall else panic("she isn't in a lane")
}

// By hand, with cos a = 56 / 57.296, it takes tan a / 0.4189 s and lands 57.296 (tan a - a) behind.
test "an apple dropped in the street just misses her feet, and then lies still" {
  apple = dropped_by(Visitor(15_000))
  expect apple.report(100.5) == "Your apple is in the air."
  expect apple.report(100.6)
    == "Your apple flew for 0.5 s and landed 19 cm against the spin from where you let go."
  expect drum.spot_below(apple.position(101.0)) == 14_812
  expect apple.position(101.0) == apple.position(999.0)
}

// The same sums, with cos a = 8 / 57.296.
test "an apple dropped from high up can fall more than half a lap behind" {
  apple = dropped_by(up_the_spoke(48_000))
  expect apple.report(200.0)
    == "Your apple flew for 16.9 s and landed 324.4 m against the spin from where you let go."
}

test "an apple keeps her speed, so one dropped on the move lands ahead" {
  var visitor = Visitor(15_000)
  visitor.stroll(:spinward)
  expect drum.spot_below(dropped_by(visitor).position(101.0)) > 17_500
}

test "at the hub an apple hangs, unless it's pushed" {
  hub = up_the_spoke(hub_height)
  expect dropped_by(hub).report(1e6) == "Your apple hangs right where you left it."
  expect dropped_by(hub).position(1e6).length() == 0.0
  expect dropped_by(hub, push: Vector { x: 10.0 }).report(200.0)
    == "Your apple flew for 5.7 s, from the hub to the street."
}

// By hand, from r meters below the axis it takes √(57.296² - r²) / (0.41888 r) seconds.
test "an apple that's dropped just below the hub lands, however long that takes" {
  (below, seconds) = each((230, 594.7), (30, 4_559.5), (1, 136_783.6))
  apple = dropped_by(up_the_spoke(place.Height(hub_height - below)))
  expect (apple.seconds else 0.0).is_near(seconds, 0.1)
  expect not apple.has_landed(100.0 + seconds - 0.2) and apple.has_landed(100.0 + seconds + 0.2)
  expect drum.height_of(apple.position(100.0 + seconds / 2.0)).is_near(28.65, 0.01)
  expect drum.height_of(apple.position(1e6)).abs() < 0.001
}

test "an apple that's thrown back at the speed of her hand hangs, and the town turns under it" {
  apple = dropped_by(Visitor(0), push: Vector { x: -56.0 * drum.spin })
  expect apple.seconds is none
  expect drum.spot_below(apple.position(101.0)) == 336_000
}

test "an apple that's let go in a rising lift keeps the lift's speed" {
  var visitor = up_the_spoke(28_000)
  visitor.head_for(visitor.place.hub())
  flight = dropped_by(visitor).flight
  expect flight.start.length().is_near(28.0, 1e-9)
  expect flight.velocity.dot(flight.start / 28.0).is_near(-8.0, 1e-9)
}

test "an apple is on her own street, and there's none in a lane" {
  var visitor = Visitor(30_000)
  visitor.head_for(Destination { street: 1, spot: 30_000 })
  _ = visitor.step(10_000)
  expect Apple.from_hand(visitor, Vector {}, 0.0) is none
  for _ in 0..2 { _ = visitor.step(10_000) }
  expect dropped_by(visitor).street == 1
}

test "an apple that's let go as she passes through the hub goes on her way" {
  var visitor = up_the_spoke(50_000)
  visitor.head_for(Destination { street: 0, spot: 255_000 })
  onward = drum.point_above(255_000, 0.0) / drum.radius
  for _ in 0..3 {
    expect dropped_by(visitor).flight.velocity.dot(onward).is_near(8.0, 1e-9)
    _ = visitor.step(6_000)
  }
}

// In tenths of a meter a second.
type Push = Int where -220 <= it <= 220

fn thrown_from(height: place.Height, across: Push, up: Push) -> Fall {
  dropped_by(up_the_spoke(height), push: Vector { x: F64(across), y: F64(up) } / 10.0)
}

test "any report that gives a distance says where it's from, and no other does" (
  height: place.Height,
  across: Push,
  up: Push,
) {
  report = thrown_from(height, across, up).report(each(100.0, 1e12))
  gives_distance = report.contains(" m ") or report.contains(" cm ")
  expect report.ends_with(" the spin from where you let go.") == gives_distance
  expect report.contains("let go") == gives_distance
}

test "any flight of more than 10 s gives its whole time while it lasts, and no other does" (
  height: place.Height,
  across: Push,
  up: Push,
) {
  apple = thrown_from(height, across, up)
  seconds = apple.seconds else return
  report = apple.report(100.0 + seconds * each(0.0, 0.99))
  if seconds <= 10.0 {
    expect report == "Your apple is in the air."
  } else {
    told = report.strip_prefix("Your apple is in the air, on a flight of ")
      ?.strip_suffix(" s.")
      ?.to_int()
    expect told is some(whole) and (F64(whole) - seconds).abs() <= 0.5
  }
}

// From the hub, it has 57.296 m to go.
test "a flight's time is given from just over 10 s, to the nearest second" {
  (seconds, words) =
    each((9.99, "."), (10.01, ", on a flight of 10 s."), (10.51, ", on a flight of 11 s."))
  apple = dropped_by(up_the_spoke(hub_height), push: Vector { x: drum.radius / seconds })
  expect apple.report(100.0) == "Your apple is in the air{words}"
}

// She throws it down so hard that the town has no time to turn.
test "an apple that lands right below her hand is given no distance" {
  apple = dropped_by(Visitor(0), push: Vector { y: -32.0, x: 0.54 })
  expect apple.report(101.0) == "Your apple flew for 0.0 s and landed right below where it began."
}
