fn moment(hundredths: Int) -> F64 { period * F64(hundredths) / 100.0 }

test "the rope stays taut, and the seat never jumps" {
  for i in 0..=200 {
    expect (seat_at(moment(i)) - pivot).length().is_near(rope_length, 0.001)
    expect (seat_at(moment(i) + 0.001) - seat_at(moment(i))).length() < 0.05
  }
}

fn from_outside(point: Point, seconds: F64) -> Point {
  across = point.across().turned(spin * seconds)
  Point { x: across.x, y: across.y, z: point.z }
}

// The code uses the forces of a turning frame. Outside there are none of those.
test "seen from outside, nothing pulls on the seat but its rope" {
  for i in [5, 12, 20, 31, 44, 58, 69, 83, 94] {
    (now, gap) = (moment(i), 0.04)
    [before, at, after] = [now - gap, now, now + gap].map(t => from_outside(seat_at(t), t))
      else panic("there are three")
    pull = before + after - at * 2.0
    rope = from_outside(pivot, now) - at
    expect (pull / pull.length() - rope / rope.length()).length() < 0.02
  }
}

test "it goes out on one side and comes back on the other, by more than a meter" {
  (going, coming) = (seat_at(moment(12)), seat_at(moment(88)))
  expect going.z.is_near(coming.z, 0.001) and going.x.is_near(-coming.x, 0.001)
  expect going.x.abs() > 1.0
}
