// These read pixels back from the canvas, at places that were worked out by hand.
import test_tabs { css, wait }
import ./rules/camera { Camera }
import ./rules/drum
import ./rules/place { Place }
import ./rules/ring
import ./testing/colors { apple_red, basin_blue, foam_white, hazy_apple_red, trail_yellow, white }
import ./testing/driver { click_town, open_town, open_window }
import ./testing/pixels { color_of, drum_pixel, has_color }
import ./testing/readings { journey }

with test_tabs

// The pixel on the first screen for a place in town.
fn street_pixel(spot: ring.Spot, height: F64, depth: F64) -> Vector {
  Lens(Camera.on(Place { spot: 15_000 }), 1280.0, 800.0)
    .project(drum.point_above(spot, height), depth)
}

test "the basins are painted where the water comes down" {
  tab = open_window(1280, 800)
  wait(500ms)

  // The falls land 16.7 m before their tower at 354 m, and the fountain 16 m past its nozzle at 36.
  for landing in [337_300, 52_000] {
    expect has_color(tab, street_pixel(landing, 0.6, 3.3), basin_blue)
    expect not has_color(tab, street_pixel(landing - 3_500, 0.6, 3.3), basin_blue)
    expect not has_color(tab, street_pixel(landing + 3_500, 0.6, 3.3), basin_blue)

    // There's foam on the water there.
    expect has_color(tab, street_pixel(landing, 0.75, 4.4), foam_white)
  }
}

test "basins and apples are painted in their places, and clicks land, on other screens too" {
  set_time_limit(3m)
  (width, height, ratio) = each((390, 800, 3.0), (844, 390, 2.0), (1024, 768, 1.25))
  tab = open_town()
  tab.press("t")
  tab.press("x")
  tab.press("x")
  tab.press("x")
  wait(3s)
  tab.resize(width, height, pixel_ratio: ratio)
  wait(250ms)
  camera = Camera { ..Camera.on(Place { spot: 15_000 }), zoom: 3.0 * 1.3.ln() }
  lens = Lens(camera, F64(width), F64(height))
  expect has_color(tab, lens.project(drum.point_above(30_200, 0.0), 0.0), apple_red)
  for landing in [337_300, 52_000] {
    expect has_color(tab, lens.project(drum.point_above(landing, 0.75), 4.4), foam_white)
  }

  door = lens.project(drum.point_above(23_400, 1.0), 6.5)
  click_town(tab, door.x, door.y)
  expect journey(tab) == ["To 3 Fountain Street · 8 m"]
}

// A drop leaves the spout, 37.3 m from the axis and 6 degrees before the seam, at 15.62 m/s.
fn falls_pixel(age: F64) -> Vector {
  point = Vector { x: 15.622 * age, y: -37.296 }.turned(-0.10472 - 0.41888 * age)
  street_pixel(drum.spot_below(point), drum.height_of(point), 4.4)
}

test "the falls are painted along their curve, as a blue sheet with white drops in it" {
  tab = open_window(1280, 800)
  wait(500ms)

  // The drops are a seventh of a second apart, so some of these points are on one and some between.
  shades = List.filled_by(15, i => color_of(tab, falls_pixel(2.0 + F64(i) / 100.0)))
  expect shades.all(((red, _, blue)) => blue > 200 and blue > red)
  expect shades.any(((red, _, _)) => red > 230) and shades.any(((red, _, _)) => red < 140)
}

test "an apple is painted where its report says that it landed" {
  tab = open_window(1280, 800)
  tab.press("t")
  wait(3s)
  expect has_color(tab, street_pixel(30_200, 0.0, 0.0), apple_red)
}

test "an apple stays where it fell, and still shows from the next street" {
  set_time_limit(2m)
  tab = open_window(1280, 800)
  tab.press("up")
  wait(6s)
  tab.press("d")
  tab.press("down")
  wait(6s)

  // She's at the lane's mouth, which is at 0 m. The apple is 19 cm behind it, and paler for the
  // haze.
  lens = Lens(Camera.on(Place { spot: 0 }), 1280.0, 800.0)
  expect has_color(tab, lens.project(drum.point_above(359_812, 0.0), 30.0), hazy_apple_red)
}

// The toss leaves (0, -56) at (23.457, 16) meters a second, and the drum turns 0.4189 a second.
fn tossed(age: F64, turned_for: F64) -> Vector {
  Vector { x: 23.457 * age, y: -56.0 + 16.0 * age }.turned(-0.4189 * turned_for)
}

test "one trail is painted as a curve from inside, and as a straight line from outside" {
  set_time_limit(2m)
  tab = open_window(1280, 800)
  tab.press("u")
  wait(3s)
  tab.press("t")
  wait(2s)
  tab.press("p")
  wait(250ms)
  for age in [0.5, 1.0, 1.5] {
    expect has_color(tab, drum_pixel(tossed(age, age)), trail_yellow)
    expect not has_color(tab, drum_pixel(tossed(age, 2.0)), trail_yellow)
  }

  tab.press("v")
  wait(2s)
  for age in [0.5, 1.0, 1.5] {
    expect has_color(tab, drum_pixel(tossed(age, 2.0)), trail_yellow)

    // The curve is now only dots, with gaps between them.
    nearby = List.filled_by(12, i => age + F64(i) / 80.0)
    expect 2
      <= nearby.count(near => has_color(tab, drum_pixel(tossed(near, near)), trail_yellow))
      <= 8
  }

  expect has_color(tab, drum_pixel(tossed(2.0, 2.0)), apple_red)
}

// A drag of 128 pixels up is the same as a toss. The dots are where it will be, so from outside
// they take no account of the turning that's to come.
test "the dots of a throw that's being aimed curve from inside, and are in line from outside" {
  set_time_limit(2m)
  is_outside = each(false, true)
  tab = open_window(1280, 800)
  tab.press("p")
  tab.press(if is_outside { "v" } else { "u" })
  wait(3s)
  tab.point_at(css("canvas"), 100.0, 400.0)
  tab.pointer_down()
  tab.point_at(css("canvas"), 100.0, 272.0)
  wait(250ms)
  for age in [0.5, 1.0, 1.5, 2.0] {
    expect has_color(tab, drum_pixel(tossed(age, 0.0)), trail_yellow) == is_outside
    expect has_color(tab, drum_pixel(tossed(age, age)), trail_yellow) == not is_outside
  }
}

// Drops are picked out 0.9 s apart. Each leaves the spout, 37.3 m from the axis, at 15.62 meters a
// second. The spout is 21 degrees behind her, and 4.4 m farther off, which shrinks it by 0.958.
test "from outside, a drop of the falls is painted with a straight trail" {
  set_time_limit(2m)
  tab = open_window(1280, 800)
  wait(2s)
  tab.press("p")
  tab.press("v")
  wait(3s)
  for age in [0.3, 0.7, 1.1, 1.5] {
    point = Vector { x: 15.62 * age, y: -37.3 }.turned(-0.3665 - 0.4189 * 2.0) * 0.958
    (_, green, blue) = color_of(tab, drum_pixel(point))
    expect blue > 180 and green > 160
  }
}
