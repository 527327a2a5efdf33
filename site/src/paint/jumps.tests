// These read a jump back from the canvas. From outside the camera is still, so places on it can be
// worked out by hand.
import test_tabs { BrowserTab, css, wait }
import ../rules/vector { Vector }
import ../testing/colors { Color, apple_red, coat_red, cream, ink, lift_glass, trail_yellow }
import ../testing/driver { open_small_town, open_town, rest_up_the_spoke }
import ../testing/pixels { color_of, drum_pixel, has_color }

with test_tabs

// She's at rest, with her half's foot at the bottom of the whole drum.
fn ride_up(meters: Int) -> BrowserTab {
  tab = open_small_town()
  tab.press("u")
  rest_up_the_spoke(tab, meters)
  wait(3s)
  tab
}

// The drum doesn't turn in a pause, so the camera comes to rest just as it was.
fn go_outside(tab: BrowserTab) {
  tab.press("p")
  tab.press("v")
  wait(2s)
}

fn look_after(tab: BrowserTab, time: Duration) {
  tab.resize(360, 300)
  wait(time - 250ms)
  tab.resize(1280, 800)
  wait(250ms)
}

// Her coat and an apple differ by only 19, so these tests need a closer match than most.
fn sees(tab: BrowserTab, wanted: Color, point: Vector) -> Bool {
  has_color(tab, drum_pixel(point), wanted, tolerance: 15)
}

// `along` is in meters with the spin, from the bottom of the picture.
fn sees_mark(tab: BrowserTab, along: F64) -> Bool {
  middle = Vector { y: -57.296 }.turned(along / 57.296)
  sees(tab, coat_red, middle) and [-0.73, 0.73].all(x => sees(tab, cream, middle + Vector { x }))
}

test "the mark is painted where she'd land, from a lift that's at rest or moving, and from the hub" {
  set_time_limit(3m)
  tab = ride_up(30)
  for (key, along) in [("escape", -46.96), ("up", -15.24), ("down", -33.17)] {
    tab.press(key)
    tab.press("p")
    look_after(tab, 250ms)
    for other in [-46.96, -15.24, -33.17] { expect sees_mark(tab, other) == (other == along) }
  }

  // From 52 m she'd land 714.19 m behind, if she were let.
  tab.press("up")
  look_after(tab, 2750ms)
  tab.press("escape")
  wait(250ms)
  expect tab.texts(css(".block")) == ["52 m up the spoke"] and not sees_mark(tab, -714.19)
  tab.press("up")
  look_after(tab, 1s)
  expect sees_mark(tab, -168.0)
}

test "a mark that's off the screen has a label at the edge" {
  set_time_limit(2m)
  tab = ride_up(44)
  for is_off_screen in [false, true] {
    look_after(tab, 2s)
    expect (color_of(tab, Vector { x: 664.0, y: 6.0 }) == ink) == is_off_screen
    tab.press("u")
  }
}

// From 44 m up, she leaves 12 m below the axis, at 5.0265 meters a second.
fn on_her_line(age: F64) -> Vector { Vector { x: 5.0265 * age, y: -12.0 } }

test "from outside she's painted on her straight trail, beside an apple that she has dropped" {
  set_time_limit(3m)
  tab = ride_up(44)
  go_outside(tab)
  tab.press("j")
  look_after(tab, 4s)

  // Her lift has gone 32 m down without her.
  expect sees(tab, lift_glass, Vector { y: -44.0 }.turned(0.41888 * 4.0))
  look_after(tab, 3s)
  tab.press("d")
  look_after(tab, 1s)
  for age in 0..7 { expect sees(tab, coat_red, on_her_line(F64(age))) }
  hand = on_her_line(8.0)
  expect sees(tab, apple_red, hand)
  expect sees(tab, coat_red, hand + Vector { x: -2.09 }.turned(drum.angle_to(hand)))
  expect sees_mark(tab, -183.54 + 24.0 * 8.0)
  look_after(tab, 3s)
  expect not sees_mark(tab, -183.54 + 24.0 * 11.0)
}

// She leaves (0, -56) at (23.457, 12) meters a second, and lands 7.724 m on.
test "from inside her trail is an arch, which has faded 20 s after she lands" {
  set_time_limit(2m)
  tab = open_town()
  tab.press("u")
  tab.press("j")
  for (time, shows) in [(4s, true), (18s, false)] {
    look_after(tab, time)
    for age in [0.1, 0.6, 1.1] {
      point = Vector { x: 23.457 * age, y: -56.0 + 12.0 * age }
      expect sees(tab, coat_red, point.turned(-0.41888 * age - 7.724 / 57.296)) == shows
    }
  }
}

// Whether a stretch of a path, from 0 to 1, has several dots of this color with gaps between them.
fn sees_dots(tab: BrowserTab, color: Color, path: fn(F64) -> Vector) -> Bool {
  var dots = 0, was_on = true
  for i in 0..=40 {
    is_on = sees(tab, color, path(F64(i) / 40.0))
    if is_on and not was_on { dots += 1 }
    was_on = is_on
  }

  dots >= 3
}

// Where the town saw her at one age, when the drum has turned on until a later one.
fn on_her_curve(age: F64, now: F64) -> Vector { on_her_line(age).turned(0.41888 * (now - age)) }

test "from outside a dotted curve runs from the spoke to her, and turns away from her line" {
  set_time_limit(3m)
  tab = ride_up(44)
  go_outside(tab)
  tab.press("j")
  look_after(tab, 8s)
  expect sees_dots(tab, coat_red, share => on_her_curve(2.5 * share, 8.0))
  expect sees_dots(tab, coat_red, share => on_her_curve(7.4 + 0.5 * share, 8.0))
  expect tab.has_text(css(".outside"), "solid line") and tab.has_text(css(".outside"), "dotted")
  look_after(tab, 6s)
  for age in 0..=10 { expect sees(tab, coat_red, on_her_line(F64(age))) }
  expect sees_dots(tab, coat_red, share => on_her_curve(10.4 + 0.4 * share, 14.0))
  look_after(tab, 17s)
  expect not sees(tab, coat_red, on_her_line(5.0))
  expect not sees_dots(tab, coat_red, share => on_her_curve(10.4 + 0.4 * share, 31.0))
}

// The toss leaves (0, -56) at (23.457, 16) meters a second, and lands after 2.301 s.
fn tossed(age: F64, now: F64) -> Vector {
  Vector { x: 23.457 * age, y: -56.0 + 16.0 * age }.turned(0.41888 * (now - age))
}

test "a tossed apple's dotted curve ends where it lies, until there's a later apple or jump" {
  set_time_limit(2m)
  tab = open_town()
  go_outside(tab)
  tab.press("t")
  look_after(tab, 6s)
  expect sees_dots(tab, trail_yellow, share => tossed(1.8 + 0.45 * share, 6.0))
  expect sees(tab, apple_red, tossed(2.301, 6.0))
  tab.press(each("d", "j"))
  wait(250ms)
  expect not sees_dots(tab, trail_yellow, share => tossed(1.8 + 0.45 * share, 6.25))
  for age in [0.5, 1.0, 2.0] { expect sees(tab, trail_yellow, tossed(age, age)) }
}
