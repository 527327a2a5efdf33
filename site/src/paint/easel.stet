// A pen and a lens, for painting things by where they are in the drum.
import browser
import math { pi, tau }
import ../rules/drum
import ../rules/lens { Lens }
import ../rules/vector { Vector }
import ./prop { Prop }

// `density` is the canvas's own pixels to each of the page's.
pub data Easel { pen: CanvasRenderingContext2D, lens: Lens, density: F64 }

// From here on, the pen measures in the page's pixels.
pub fn Easel.use_pixels(self, opacity: F64 = 1.0) {
  @pen.set_transform(@density, 0.0, 0.0, @density, 0.0, 0.0)
  @pen.global_alpha = opacity
}

// Things fade away as the visitor walks past them along a lane.
pub fn Easel.opacity_at(self, depth: F64) -> F64 {
  ((depth - @lens.cut_depth()) / 2.0).clamp(0.0, 1.0)
}

// Sets the pen to paint a thing that stands on the ground, unless nothing within `size` meters of
// its foot would show.
pub fn Easel.stand(self, angle: F64, depth: F64, size: F64) -> Prop? {
  @hang(drum.point_at(angle, 0.0), angle, depth, size)
}

// The same for a thing that's anywhere, and is upright for someone at `angle`.
pub fn Easel.hang(self, point: Vector, angle: F64, depth: F64, size: F64) -> Prop? {
  if depth <= @lens.cut_depth() { return none }
  (origin, scale) = (@lens.project(point, depth), @lens.scale_at(depth))
  if not @lens.shows(origin, size * scale) { return none }
  right = Vector { x: scale * @density }.turned(angle - @lens.down)
  @pen.set_transform(
    right.x,
    -right.y,
    -right.y,
    -right.x,
    origin.x * @density,
    origin.y * @density,
  )
  @pen.global_alpha = @opacity_at(depth)
  eye = (@lens.eye - point).turned(-angle)
  Prop { pen: @pen, eye, distance: @lens.distance_to(depth), scale }
}

// Adds an arc round the axis to the pen's path.
pub fn Easel.trace_arc(self, radius: F64, depth: F64, from: F64, to: F64) {
  center = @lens.project(Vector {}, depth)
  bottom = pi / 2.0 + @lens.down
  size = radius * @lens.scale_at(depth)
  @pen.arc(center.x, center.y, size, bottom - from, bottom - to, counterclockwise: to > from)
}

// Adds the surface that's between two arcs, each of which is given as a radius and a depth.
pub fn Easel.trace_between(self, first: (F64, F64), second: (F64, F64), from: F64, to: F64) {
  start = @lens.project(drum.point_at(from, drum.radius - first.0), first.1)
  @pen.move_to(start.x, start.y)
  @trace_arc(first.0, first.1, from, to)
  @trace_arc(second.0, second.1, to, from)
  @pen.close_path()
}

// Adds the part of the ground that's between two depths and two angles.
pub fn Easel.trace_ground(self, near: F64, far: F64, from: F64 = 0.0, to: F64 = tau) {
  if far <= @lens.cut_depth() { return }
  @trace_between((drum.radius, max(near, @lens.cut_depth())), (drum.radius, far), from, to)
}

pub fn Easel.ground(self, color: Str, near: F64, far: F64, from: F64 = 0.0, to: F64 = tau) {
  @fill(color, () => @trace_ground(near, far, from: from, to: to))
}

// A flat ring that faces the eye.
pub fn Easel.band(self, color: Str, inner: F64, outer: F64, depth: F64) {
  @fill(color, () => {
    @trace_arc(outer, depth, 0.0, tau)
    @trace_arc(inner, depth, tau, 0.0)
  })
}

pub fn Easel.trace_dot(self, pixel: Vector, radius: F64) {
  @pen.move_to(pixel.x + radius, pixel.y)
  @pen.arc(pixel.x, pixel.y, radius, 0.0, tau)
}

pub fn Easel.trace_to(self, point: Vector, depth: F64) {
  pixel = @lens.project(point, depth)
  @pen.line_to(pixel.x, pixel.y)
}

pub fn Easel.trace_line(self, points: [Vector], depth: F64) {
  for i, point in points {
    pixel = @lens.project(point, depth)
    if i == 0 { @pen.move_to(pixel.x, pixel.y) } else { @pen.line_to(pixel.x, pixel.y) }
  }
}

pub fn Easel.fill(self, color: Str, trace: fn()) {
  @pen.begin_path()
  trace()
  @pen.fill_style = color
  @pen.fill()
}

pub fn Easel.stroke(self, color: Str, width: F64, trace: fn()) {
  @pen.begin_path()
  trace()
  @pen.stroke_style = color
  @pen.line_width = width
  @pen.stroke()
}
