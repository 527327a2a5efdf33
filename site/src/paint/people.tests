// These find the visitor on the canvas by the colors of her clothes.
import test_tabs { BrowserTab, wait }
import ../rules/camera { Camera }
import ../rules/lens { Lens }
import ../rules/place { Place }
import ../rules/vector { Vector }
import ../testing/colors { Color, apple_red, coat_red, hat_yellow, legs_gray, skin_brown }
import ../testing/driver { open_small_town, press_keys, take_me_to }
import ../testing/pixels { axis_pixel, color_of, has_color }
import ../testing/readings { is_on, report }

with test_tabs

fn float_at_the_hub(width: Int, height: Int, keys: Str = "") -> BrowserTab {
  tab = open_small_town()
  tab.press("r")
  wait(16s)
  press_keys(tab, keys)
  wait(3s)
  tab.resize(width, height)
  wait(250ms)
  tab
}

// Whether a row of pixels near the axis has this color.
fn has_in_row(tab: BrowserTab, down: Int, wanted: Color) -> Bool {
  for across in -20..=20 {
    pixel = axis_pixel + Vector { x: F64(across), y: F64(down) }
    if has_color(tab, pixel, wanted, tolerance: 20) { return true }
  }

  false
}

test "at the hub she's 24 pixels tall or more, beside an apple that hangs on the axis" {
  set_time_limit(3m)
  tab = float_at_the_hub(1280, 800)
  tab.press("d")
  wait(2s)
  expect [12, 13, 14, 15].any(up => has_in_row(tab, -up, hat_yellow))
  expect [12, 13, 14, 15].any(down => has_in_row(tab, down, legs_gray))
  expect color_of(tab, axis_pixel) == apple_red
  expect report(tab) == ["Your apple hangs right where you left it."]
}

// Every other pixel of a square round the axis.
fn picture_of_the_hub(tab: BrowserTab, axis: Vector, reach: Int) -> List<Color> {
  var picture = List<Color>()
  for down in -reach..=reach by 2 {
    for across in -reach..=reach by 2 {
      picture.push(color_of(tab, axis + Vector { x: F64(across), y: F64(down) }))
    }
  }

  picture
}

// Her pose and the drum hold still in a pause, so all that changes is the apple.
test "on any screen and from any view, an apple at the hub hides none of her face or her coat" {
  set_time_limit(5m)
  (width, height, keys, zoom) = each(
    (1280, 800, "", 1.0),
    (1280, 800, "v", 1.0),
    (1280, 800, "z z z z", 1.0 - 4.0 * 1.3.ln()),
    (390, 800, "", 1.0),
    (667, 375, "", 1.0),
  )
  tab = float_at_the_hub(width, height, keys: keys)
  camera = Camera { down: 0.0, upright: 0.0, rise: 1.0, zoom }
  axis = Lens(camera, F64(width), F64(height)).project(Vector {}, 0.0)
  tab.press("p")
  before = picture_of_the_hub(tab, axis, 18)
  tab.press("d")
  tab.press("p")
  wait(250ms)
  after = picture_of_the_hub(tab, axis, 18)
  expect color_of(tab, axis) == apple_red
  for part in [skin_brown, coat_red] {
    expect before.has(part)
    expect after.count(color => color == part) == before.count(color => color == part)
  }
}

test "after a skip across town, she's painted at the new place, from inside and outside" {
  set_time_limit(2m)
  is_outside = each(false, true)
  tab = open_small_town()

  // The pauses keep the drum from turning, so from outside the inn's side stays at the bottom.
  tab.press("p")
  if is_outside { tab.press("v") }
  wait(3s)
  take_me_to(tab, :moon)
  press_keys(tab, "s p")
  tab.resize(1280, 800)
  wait(250ms)
  expect is_on(tab, "View from outside") == is_outside
  place = Place { spot: 195_000, depth: 90_000 }
  (bottom, zoom) = if is_outside { (Place { spot: 15_000 }, 1.0) } else { (place, 0.0) }
  camera = Camera { ..Camera.on(bottom), depth: 90.0, zoom }
  expect color_of(tab, Lens(camera, 1280.0, 800.0).project(place.hands(), 90.0)) == coat_red
}
