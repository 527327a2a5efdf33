// These go to each cascade, and compare the canvas with a resident's own sums.
import test_tabs
import ../rules/oddity { Oddity }
import ../rules/resident
import ../rules/ring
import ../testing/colors {
  Color, apple_red, bark_brown, basin_blue, basket_red, copper_green, drop_trail_blue, foam_white,
  marble_white, white, windfall_trail_pink,
}
import ../testing/watcher { Watcher }

with test_tabs

// By each of these times, she has got there, and no neighbor is in front of the basin.
table arrival(cascade: Cascade) -> Duration {
  :fountain  => 6s
  :falls     => 10s
  :windfalls => 10s
  :spiral    => 32s
  :boomerang => 27s
}

fn watch(cascade: Cascade) -> Watcher {
  sight = Oddity.from_name(cascade.name) else panic("every cascade is a sight")
  watcher.watch(sight, arrival(cascade), 4.4)
}

fn push_of(stream: Stream) -> Vector {
  stream.flight.velocity - drum.velocity_at(stream.flight.start)
}

fn drop_at(stream: Stream, age: F64) -> Vector {
  resident.after(stream.flight.start, push_of(stream), age)
}

fn landing_of(stream: Stream) -> Vector {
  resident.fall(stream.flight.start, push_of(stream), drum.radius - 0.6).position
}

test "each cascade is painted where its flights go, into its basin, and straight from outside" {
  set_time_limit(5m)
  cascade = each(Cascade.all)
  var view = watch(cascade)
  expect_all_in_view(view, cascade)
  view.look_down()
  expect_basin(view, cascade)
  if cascade != :windfalls { expect_water(view, cascade) }
  view.switch_view()
  expect_spout(view, cascade)
  expect_straight_trail(view, cascade)
}

// As she arrives, she can see each stream all the way from its spout to its basin.
fn expect_all_in_view(view: Watcher, cascade: Cascade) {
  for stream in cascade.waterfall().streams {
    course = List.filled_by(41, i => stream.flight.in_town(stream.seconds * F64(i) / 40.0))
    expect view.has_in_view(course)
  }

  expect_spout(view, cascade)
  middle = landing_of(cascade.waterfall().middle_stream())
  expect view.sees_line(contents_of(cascade), middle, behind: -1.0)
}

fn contents_of(cascade: Cascade) -> Color {
  if cascade == :windfalls { basket_red } else { basin_blue }
}

fn expect_basin(view: Watcher, cascade: Cascade) {
  contents = contents_of(cascade)
  unsorted = cascade.waterfall().streams.map(landing_of)
  landings = unsorted.sorted_by(point => unsorted[0].cross(point))

  // The water and its foam hide the middle of a basin, so this looks at the near side.
  for landing in landings { expect view.sees(contents, landing, behind: -1.0) }
  for (end, outward) in [(landings[0], -1.0), (landings[landings.size - 1], 1.0)] {
    expect view.sees(contents, end.turned(outward * 0.7 / drum.radius), behind: -1.0)
    expect not view.sees(contents, end.turned(outward * 1.1 / drum.radius), behind: -1.0)
  }
}

fn expect_water(view: Watcher, cascade: Cascade) {
  for stream in cascade.waterfall().streams {
    expect view.sees(foam_white, drum.point_at(drum.angle_to(landing_of(stream)), 0.75))
  }

  // The drops are a seventh of a second apart, so some of these points are on one, and the rest are
  // on the blue sheet.
  stream = cascade.waterfall().middle_stream()
  ages = List.filled_by(30, i => stream.seconds - 0.6 + F64(i) * 0.005)
  shades = ages.map(age => view.color_at(drop_at(stream, age)))
  expect shades.all(((red, _, blue)) => blue > 200 and blue > red)
  expect shades.any(color => color.0 > 230) and shades.any(color => color.0 < 140)
}

// Part of what it comes out of: its spot, its height and its color. The boomerang's is under water.
table landmark(cascade: Cascade) -> (ring.Spot, F64, Color)? {
  :fountain  => (36_000, 0.7, marble_white)
  :falls     => (354_000, 23.2, copper_green)
  :windfalls => (50_000, 0.7, bark_brown)
  :spiral    => (45_000, 50.0, copper_green)
  :boomerang => none
}

fn expect_spout(view: Watcher, cascade: Cascade) {
  (spot, height, color) = landmark(cascade) else return
  expect view.sees(color, drum.point_above(spot, height))
}

fn expect_straight_trail(view: Watcher, cascade: Cascade) {
  stream = cascade.waterfall().middle_stream()

  // Drops are picked out at regular times, and this is the oldest that's still in the air.
  gap = if cascade == :windfalls { 0.5 } else { max(stream.seconds / 5.0, 0.9) }
  youngest = (F64(arrival(cascade).ms()) / 1000.0).floor_mod(gap)
  now = youngest + gap * ((stream.seconds - youngest) / gap).floor()
  head: Color = if cascade == :windfalls { apple_red } else { white }
  expect view.sees_line(head, drop_at(stream, now))
  tint: Color = if cascade == :windfalls { windfall_trail_pink } else { drop_trail_blue }
  for share in [0.2, 0.45, 0.7] {
    point = stream.flight.start + stream.flight.velocity * (share * now)
    expect view.sees_line(tint, point.turned(-0.418879 * now))
  }
}

// The tree is 50 m along the street, and lets go of an apple from 12 m up every half second.
test "the windfalls are painted where their flights have taken them" {
  set_time_limit(3m)
  view = watch(:windfalls)
  apple_at =
    [1.0, 1.25, 1.5].map(age => resident.after(drum.point_above(50_000, 12.0), Vector {}, age))
  expect apple_at.map(point => view.sees(apple_red, point)) == [true, false, true]
  view.play(250ms)
  expect apple_at.map(point => view.sees(apple_red, point)) == [false, true, false]
}

// At 11 s, the apples in the air are 0.5, 1 and 1.5 seconds old. Each left the tree, 45.3 m from
// the axis, at 18.97 meters a second.
test "from outside, a windfall has its own straight trail behind it" {
  set_time_limit(3m)
  var view = watcher.watch(:windfalls, 11s, 4.4)
  view.switch_view()
  for now in [1.0, 1.5] {
    point = Vector { x: 18.974 * now * 0.85, y: -45.296 }.turned(0.87266 - 0.41888 * now)
    expect view.sees_line(windfall_trail_pink, point)
  }
}

// This doesn't know when the tree lets go. It looks all along the curve for apples in town, and
// then from outside for lines that end on it.
test "from outside, at any moment, every windfall has a trail and every trail has its windfall" {
  set_time_limit(5m)
  var view = watch(:windfalls)
  stream = Cascade.windfalls.waterfall().middle_stream()
  ages = List.filled_by(19, i => 0.7 + 0.05 * F64(i))
  for _ in 0..3 {
    view.play(750ms)
    apples = ages.filter(age => view.sees(apple_red, drop_at(stream, age)))
    view.switch_view()
    trails = ages.filter(age => {
      [0.6, 0.85].all(share => {
        point = stream.flight.start + stream.flight.velocity * (share * age)
        view.sees_line(windfall_trail_pink, point.turned(-0.418879 * age))
      })
    })

    expect not apples.is_empty()
    expect apples.all(apple => trails.any(trail => (trail - apple).abs() < 0.11))
    expect trails.all(trail => apples.any(apple => (trail - apple).abs() < 0.11))
    view.switch_view()
  }
}
