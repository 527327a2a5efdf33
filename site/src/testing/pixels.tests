// Reading the canvas back, a pixel at a time.
import test_tabs { BrowserTab, css }
import ../rules/vector { Vector }
import ./colors { Color }

pub fn color_of(tab: BrowserTab, pixel: Vector) -> Color {
  color = tab.color_at(css("canvas"), pixel.x, pixel.y)
  (color.r, color.g, color.b)
}

pub fn difference(first: Color, second: Color) -> Int {
  (first.0 - second.0).abs() + (first.1 - second.1).abs() + (first.2 - second.2).abs()
}

pub fn has_color(tab: BrowserTab, pixel: Vector, wanted: Color, tolerance: Int = 30) -> Bool {
  difference(color_of(tab, pixel), wanted) < tolerance
}

// While the whole drum shows at 1280 by 800, its axis is at this pixel and a meter is 5.46 pixels.
pub const axis_pixel = Vector { x: 640.0, y: 362.0 }

pub fn drum_pixel(point: Vector) -> Vector {
  Vector { x: axis_pixel.x + 5.46 * point.x, y: axis_pixel.y - 5.46 * point.y }
}
