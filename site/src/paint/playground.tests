// These go to each sight, and read it back from the canvas.
import test_tabs
import ../rules/vector { Vector }
import ../testing/colors {
  Color, ball_purple, moon_cream, rope_brown, seat_gray, track_brown, white,
}
import ../testing/pixels { difference }
import ../testing/watcher { Watcher, watch }

with test_tabs

const turn_rate = 0.418879

// A throw takes 2.2 s, from hands that are 56 m from the axis. This is its line from outside, in
// the town's axes as they are `now` seconds after it was thrown.
fn on_line(from: Spot, to: Spot, age: F64, now: F64) -> Vector {
  start = drum.point_above(from, 1.296)
  end = drum.point_above(to, 1.296).turned(turn_rate * 2.2)
  (start + (end - start) * (age / 2.2)).turned(-turn_rate * now)
}

fn on_curve(from: Spot, to: Spot, age: F64) -> Vector { on_line(from, to, age, age) }

// At 19.25 s, the throw with the spin is 1.65 s old, and the one before it is 3.85 s old.
test "the ball is painted on its flight, with trails that curve in town and not from outside" {
  set_time_limit(3m)
  var view = watch(:ball_game, 19_250ms, 4.0)

  // The curve crosses the line at about 1.2 s, so these are earlier.
  ages = [0.3, 0.6, 0.9]
  expect view.sees(ball_purple, on_curve(7_000, 23_000, 1.65))
  for age in ages { expect view.sees_line(white, on_curve(7_000, 23_000, age)) }
  curve = [0.6, 1.1, 1.6].map(age => on_curve(23_000, 7_000, age))
  with_curve = curve.map(point => view.color_at(point))
  view.switch_view()
  expect view.sees(ball_purple, on_curve(7_000, 23_000, 1.65))
  for age in ages {
    expect view.sees_line(white, on_line(7_000, 23_000, age, 1.65))
    expect not view.sees_line(white, on_curve(7_000, 23_000, age))
  }

  // The earlier trail is faint, so it's found by comparing with a time when it's somewhere else.
  line = ages.map(age => on_line(23_000, 7_000, age, 3.85))
  with_line = line.map(point => view.color_at(point))
  view.switch_view()
  view.play(750ms)
  for i, point in curve { expect difference(view.color_at(point), with_curve[i]) > 30 }
  view.switch_view()
  for i, point in line { expect difference(view.color_at(point), with_line[i]) > 30 }
}

// The moon is 9 m up, and passes over 24 m of street a second, against the spin.
fn moon_at(seconds: F64) -> Vector { drum.point_at(-turn_rate * seconds, 9.0) }

// The colors along the arc that it has covered in the two seconds up to 29 s.
fn moon_arc(view: Watcher) -> List<Color> {
  [27.25, 27.75, 28.25].map(seconds => view.color_at(moon_at(seconds)))
}

test "the moon leaves a curved trail in town, and none from outside, where it's at rest" {
  set_time_limit(3m)
  var view = watch(:ball_game, 29s, -1.8)
  view.look_up()
  expect view.sees(moon_cream, moon_at(29.0))
  in_town = moon_arc(view)
  view.switch_view()
  expect view.sees(moon_cream, moon_at(29.0))
  outside = moon_arc(view)

  // Two seconds on, it has left that arc behind.
  view.switch_view()
  view.play(2s)
  expect view.sees(moon_cream, moon_at(31.0)) and not view.sees(moon_cream, moon_at(29.0))
  for i, color in moon_arc(view) { expect difference(color, in_town[i]) > 10 }
  view.switch_view()
  expect moon_arc(view) == outside

  // While the drum turns, the moon stays on the same pixel.
  view.play(2s)
  expect view.sees(moon_cream, moon_at(31.0))
}

// The swings hang 3.4 m either side of 315 m, and the second is two fifths of a period ahead.
test "each swing's seat is painted off to one side and then the other, over its figure of eight" {
  set_time_limit(3m)
  view = watch(:swings, 14s, 11.5)
  var veers = Set<(Spot, Bool)>()
  for moment in 0..9 {
    for (spot, ahead) in [(311_600, 0.0), (318_400, 0.4)] {
      seat = swing.seat_at(14.0 + 0.75 * F64(moment) + ahead * swing.period)
      angle = drum.angle_of(spot)
      expect view.sees_line(seat_gray, seat.across().turned(angle), behind: seat.z)
      if seat.x.abs() < 1.0 { continue }
      veers.add((spot, seat.x > 0.0))
      rope = (swing.pivot + seat) / 2.0
      expect view.sees_line(rope_brown, rope.across().turned(angle), behind: rope.z)
      expect not view.sees(seat_gray, Vector { y: seat.y }.turned(angle), behind: seat.z)
    }

    view.play(750ms)
  }

  expect veers.size == 4
  for share in [0.125, 0.375, 0.625, 0.875] {
    seat = swing.seat_at(share * swing.period)
    below = drum.point_at(drum.angle_of(311_600) + drum.angle_to(seat.across()), 0.0)
    expect view.sees_line(track_brown, below, behind: seat.z)
  }
}
