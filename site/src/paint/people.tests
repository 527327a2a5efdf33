// These find the visitor on the canvas by the colors of her clothes.
import test_tabs { BrowserTab, css, wait }
import ../driver { open_town }
import ../rules/vector { Vector }
import ../watcher { Color, difference }

with test_tabs

const hat_yellow = (255, 212, 94)
const legs_gray = (52, 48, 74)
const apple_red = (226, 53, 42)

fn float_at_the_hub(width: Int, height: Int, keys: [Str] = []) -> BrowserTab {
  tab = open_town()

  // A small window is quicker to paint on the way.
  tab.resize(360, 300)
  tab.press("r")
  wait(16s)
  for key in keys { tab.press(key) }
  wait(3s)
  tab.resize(width, height)
  wait(250ms)
  tab
}

fn color_of(tab: BrowserTab, pixel: Vector) -> Color {
  color = tab.color_at(css("canvas"), pixel.x, pixel.y)
  (color.r, color.g, color.b)
}

// Whether a row of pixels near the axis has this color.
fn has_in_row(tab: BrowserTab, axis: Vector, down: Int, wanted: Color) -> Bool {
  for across in -20..=20 {
    pixel = axis + Vector { x: F64(across), y: F64(down) }
    if difference(color_of(tab, pixel), wanted) < 20 { return true }
  }

  false
}

test "at the hub she's 24 pixels tall or more, beside an apple that hangs on the axis" {
  set_time_limit(3m)
  tab = float_at_the_hub(1280, 800)
  tab.press("d")
  wait(2s)
  axis = Vector { x: 640.0, y: 362.0 }
  expect has_in_row(tab, axis, -12, hat_yellow) and has_in_row(tab, axis, 12, legs_gray)
  expect color_of(tab, axis) == apple_red
  expect tab.texts(css(".apple-report p")) == ["Your apple hangs right where you left it."]
}
