// These read the stars and the planet back from the canvas.
import test_tabs { BrowserTab, css, wait }
import ../testing/driver { hold, open_town }
import ../testing/pixels { axis_pixel, color_of }

with test_tabs

const turn_rate = 0.418879

// The stars reach 906 pixels from the axis. They turn clockwise as `angle` grows, since y points
// down. These are the biggest that are clear of the drum and the edges.
fn star_pixels(angle: F64) -> List<Vector> {
  biggest = List.filled_by(stars.size / 5, i => stars[i * 5 + 4])
  biggest
    .map(star => star.turned(angle) * 905.66)
    .filter(pixel => pixel.length() > 370.0 and pixel.x.abs() < 630.0 and pixel.y.abs() < 350.0)
    .map(pixel => axis_pixel + pixel)
}

// She starts 15° round the drum.
fn expect_stars(tab: BrowserTab, turned: F64) {
  pixels = star_pixels(0.2618 + turned)
  expect pixels.size >= 5
  for pixel in pixels { expect color_of(tab, pixel).0 > 150 }
}

// It's in the far window, 11 pixels in radius and 33 from the axis, and the haze dims it.
fn expect_planet(tab: BrowserTab, turned: F64) {
  blue_at = [0.0, 2.0, 4.0].map(away => {
    pixel = Vector { x: 30.0 }.turned(0.2618 + turned - 1.0 + away)
    color_of(tab, axis_pixel + pixel).2
  })

  expect blue_at[0] > max(blue_at[1], blue_at[2]) + 3
}

fn open_paused(key: Str) -> BrowserTab {
  tab = open_town()
  tab.press("p")
  tab.resize(1280, 800)
  tab.press(key)
  wait(3s)
  tab
}

test "from outside the stars stand still, while the drum turns and she walks" {
  set_time_limit(2m)
  tab = open_paused("v")
  hold(tab, "right", 2s)
  expect tab.texts(css(".block")) == ["Coopers’ Block"]
  expect_stars(tab, 0.0)
  expect_planet(tab, 0.0)
}

test "from inside the stars wheel round against the spin" {
  set_time_limit(2m)
  tab = open_paused("u")
  tab.press("p")
  wait(2s)
  expect_stars(tab, turn_rate * 2.0)
  expect_planet(tab, turn_rate * 2.0)
}
