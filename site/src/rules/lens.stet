// Perspective along the axis, in which each slice of the drum is a scaled copy of the nearest.
import ./camera { Camera }
import ./drum
import ./vector { Vector }

// The drum is cut open this many meters in front of the visitor.
pub const cut_distance = 4.0

// The ground and the hull together are this thick.
pub const hull_thickness = 4.2

fn is_upright_phone(width: F64, height: F64) -> Bool { width < 760.0 and height > 480.0 }

// How many pixels the controls cover at the bottom of the window. On a phone that's held upright,
// they take two rows and the plaque is above them, as style.css says.
fn dock_height(width: F64, height: F64) -> F64 {
  if is_upright_phone(width, height) { 220.0 } else { 76.0 }
}

// How many pixels are kept for the panels at the top of a tall window. On a phone they span it.
fn notices_height(width: F64, height: F64) -> F64 {
  if is_upright_phone(width, height) { 190.0 } else { 120.0 }
}

pub data Lens {
  width: F64,
  height: F64,
  // The point of the visitor's slice that's drawn at the pixel `center`, and the pixels to a meter.
  focus: Vector,
  center: Vector,
  scale: F64,
  // Where the eye is in the cross-section, and how far it is in front of that slice.
  eye: Vector,
  distance: F64,
  depth: F64,
  down: F64,
}

pub fn Lens.new(camera: Camera, width: F64, height: F64) -> Lens {
  room = max(height - dock_height(width, height), 1.0)
  wide = max(camera.zoom, 0.0)
  street_scale = (width * room).sqrt() / 66.0
  drum_scale = min(width, room) / (2.0 * drum.radius + 18.0)
  scale = street_scale * (drum_scale / street_scale).pow(camera.zoom)

  // In the street she stands low on the screen, which leaves most of it for the land overhead.
  outward = Vector { y: -(1.0 - camera.rise) }.turned(camera.upright)
  lift = min(0.33 * room / scale, drum.radius)
  eye_height = min(14.0, lift * 0.9)

  // In a tall window, the whole drum sits low, clear of the panels at the top.
  drop = (room - width).clamp(0.0, notices_height(width, height)) / 2.0 * wide
  Lens {
    width,
    height,
    focus: outward * ((drum.radius - lift) * (1.0 - wide.powi(3))),
    center: Vector { x: width / 2.0, y: room / 2.0 + drop },
    scale,
    eye: outward * ((drum.radius - eye_height) * (1.0 - wide)),
    distance: 30.0 + 70.0 * wide * wide,
    depth: camera.depth,
    down: camera.down,
  }
}

pub fn Lens.cut_depth(self) -> F64 { @depth - cut_distance }
pub fn Lens.distance_to(self, depth: F64) -> F64 { @distance + depth - @depth }

// The pixels to a meter at this depth.
pub fn Lens.scale_at(self, depth: F64) -> F64 { @scale * @distance / @distance_to(depth) }

// The pixel where a point is drawn, with y pointing down.
pub fn Lens.project(self, point: Vector, depth: F64) -> Vector {
  seen = @eye + (point - @eye) * (@distance / @distance_to(depth))
  upright = (seen - @focus).turned(-@down) * @scale
  Vector { x: @center.x + upright.x, y: @center.y - upright.y }
}

// The point at this depth that's drawn at a pixel.
pub fn Lens.point_under(self, pixel: Vector, depth: F64) -> Vector {
  upright = Vector { x: pixel.x - @center.x, y: @center.y - pixel.y }
  seen = @focus + (upright / @scale).turned(@down)
  @eye + (seen - @eye) * (@distance_to(depth) / @distance)
}

pub fn Lens.shows(self, pixel: Vector, margin: F64) -> Bool {
  -margin <= pixel.x <= @width + margin and -margin <= pixel.y <= @height + margin
}
