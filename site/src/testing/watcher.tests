// A paused town whose canvas is read back by where things are in the drum.
import test_tabs { BoundingBox, BrowserTab, css, wait }
import ../rules/camera { Camera }
import ../rules/lens { Lens }
import ../rules/oddity { Oddity }
import ../rules/vector { Vector }
import ./colors { Color }
import ./driver { open_small_town, take_me_to }
import ./pixels { color_of, has_color }
import ./readings { is_on }

// `depth` is in meters along the axis, from the middle of her street.
pub data Watcher { tab: BrowserTab, camera: Camera, depth: F64, is_looking_up: Bool = false }

// Takes her to a sight, and pauses when the visit is `time` old. She has to have stood there for
// two seconds by then, for the camera to settle.
pub fn watch(sight: Oddity, time: Duration, depth: F64) -> Watcher {
  tab = open_small_town()
  take_me_to(tab, sight)
  wait(time)
  tab.press("p")
  tab.resize(1280, 800)
  wait(250ms)
  site = sight.site() else panic("it isn't a sight")
  is_looking_up = is_on(tab, "Look up")
  zoom = if is_looking_up { 1.0 } else { 0.0 }
  Watcher {
    tab,
    camera: Camera { ..Camera.on(site.place()), depth: F64(site.street) * 30.0, zoom },
    depth,
    is_looking_up,
  }
}

// The drum doesn't turn in a pause, so she stays at the bottom of the picture.
pub fn Watcher.switch_view(edit self) {
  @tab.press("v")
  wait(3s)
  if not @is_looking_up { @camera.zoom = 1.0 - @camera.zoom }
}

// From here on, the whole drum shows from inside too.
pub fn Watcher.look_up(edit self) {
  @tab.press("u")
  wait(3s)
  @is_looking_up = true
  @camera.zoom = 1.0
}

// Back to the street, if the whole drum was showing.
pub fn Watcher.look_down(edit self) {
  if not @is_looking_up { return }
  @tab.press("u")
  wait(3s)
  @is_looking_up = false
  @camera.zoom = 0.0
}

pub fn Watcher.play(self, time: Duration) {
  @tab.press("p")
  wait(time)
  @tab.press("p")
}

fn Watcher.pixel_for(self, point: Vector, behind: F64) -> Vector {
  lens = Lens(@camera, 1280.0, 800.0)
  pixel = lens.project(point, @camera.depth + @depth + behind)
  if not lens.shows(pixel, 0.0) { panic("that point is off the screen") }
  pixel
}

// Whether each of these points is on the screen, with no panel over it.
pub fn Watcher.has_in_view(self, points: [Vector]) -> Bool {
  lens = Lens(@camera, 1280.0, 800.0)
  panels = @tab.bounding_boxes(css(".panel"))
  points.map(point => lens.project(point, @camera.depth + @depth)).all(pixel => {
    dot = BoundingBox { x: pixel.x, y: pixel.y, width: 1.0, height: 1.0 }
    lens.shows(pixel, 0.0) and not panels.any(panel => panel.overlaps(dot))
  })
}

pub fn Watcher.color_at(self, point: Vector) -> Color { color_of(@tab, @pixel_for(point, 0.0)) }

pub fn Watcher.sees(self, wanted: Color, point: Vector, behind: F64 = 0.0) -> Bool {
  has_color(@tab, @pixel_for(point, behind), wanted)
}

// A thin line fills only some of the four pixels round a point, and may be a little see-through.
pub fn Watcher.sees_line(self, wanted: Color, point: Vector, behind: F64 = 0.0) -> Bool {
  pixel = @pixel_for(point, behind)
  [(-0.5, -0.5), (-0.5, 0.5), (0.5, -0.5), (0.5, 0.5)].any(((x, y)) => {
    has_color(@tab, pixel + Vector { x, y }, wanted, tolerance: 60)
  })
}
