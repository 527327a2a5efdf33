// Where an apple's fall differs from hers. apple.tests and jump.tests have the rest.

fn two_second_fall(faller: Faller) -> Fall {
  flight = Flight { start: Vector {}, velocity: Vector { y: -28.0 } }
  Fall { faller, flight, street: 0, began_at: 100.0, seconds: 2.0 }
}

test "at the very instant that the time is up, she has landed and an apple hasn't" {
  times = [101.999, 102.0, 102.001]
  expect times.map(now => two_second_fall(:visitor).has_landed(now)) == [false, true, true]
  expect times.map(now => two_second_fall(:apple).has_landed(now)) == [false, false, true]
}

test "a trail fades from 16 s after the landing, and is gone with the report at 20 s" {
  fall = two_second_fall(each(Faller.all))
  expect [101.0, 118.0, 120.0, 122.0].map(now => fall.glow(now)) == [1.0, 1.0, 0.5, 0.0]
  expect fall.is_recent(121.999) and not fall.is_recent(122.0)
}

test "an apple that never lands keeps its trail, but its report goes 20 s after it's let go" {
  flight = Flight { start: Vector { y: -56.0 }, velocity: Vector {} }
  hanging = Fall { faller: :apple, flight, street: 0, began_at: 100.0, seconds: none }
  expect not hanging.has_landed(1e9) and hanging.glow(1e9) == 1.0
  expect hanging.is_recent(119.999) and not hanging.is_recent(120.0)
}
