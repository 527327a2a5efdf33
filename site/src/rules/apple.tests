import ./place { Destination }

fn up_the_spoke(height: place.Height) -> Visitor {
  var visitor = Visitor(75_000)
  visitor.head_for(Destination { street: 0, spot: 75_000, height })
  while visitor.errand != :resting { _ = visitor.step(10_000) }
  visitor
}

fn dropped_by(visitor: Visitor, push: Vector = Vector {}) -> Apple {
  Apple.from_hand(visitor, push, 100.0) else panic("she isn't in a lane")
}

// By hand, with cos a = 56 / 57.296, it takes tan a / 0.4189 s and lands 57.296 (tan a - a) behind.
test "an apple dropped in the street just misses her feet, and then lies still" {
  apple = dropped_by(Visitor(15_000))
  expect apple.report(100.5) == "Your apple is in the air."
  expect apple.report(100.6) == "Your apple flew for 0.5 s and landed 19 cm against the spin."
  expect drum.spot_below(apple.position(101.0)) == 14_812
  expect apple.position(101.0) == apple.position(999.0)
}

// The same sums, with cos a = 8 / 57.296.
test "an apple dropped from high up can fall more than half a lap behind" {
  apple = dropped_by(up_the_spoke(48_000))
  expect apple.report(200.0) == "Your apple flew for 16.9 s and landed 324.4 m against the spin."
}

test "an apple keeps her speed, so one dropped on the move lands ahead" {
  var visitor = Visitor(15_000)
  visitor.stroll(:spinward)
  expect drum.spot_below(dropped_by(visitor).position(101.0)) > 17_500
}

test "at the hub an apple hangs, unless it's pushed" {
  hub = up_the_spoke(hub_height)
  expect dropped_by(hub).report(1e6) == "Your apple hangs right where you left it."
  expect dropped_by(hub).position(1e6).length() == 0.0
  expect dropped_by(hub, push: Vector { x: 10.0 }).report(200.0)
    == "Your apple flew for 5.7 s, from the hub to the street."
}
