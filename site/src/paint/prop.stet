// Shapes for one thing in town, in meters from its foot, with x spinward and y up.
import browser
import math { tau }
import ../rules/vector { Vector }

// `scale` is the pixels to a meter, by which a far thing can leave out its details.
pub data Prop { pen: CanvasRenderingContext2D, eye: Vector, distance: F64, scale: F64 }

// From here on, its shapes are painted this many times as large.
pub fn Prop.enlarge(self, factor: F64) { @pen.transform(factor, 0.0, 0.0, factor, 0.0, 0.0) }

pub fn Prop.box(self, color: Str, left: F64, bottom: F64, width: F64, height: F64) {
  @pen.fill_style = color
  @pen.fill_rect(left, bottom, width, height)
}

pub fn Prop.disc(self, color: Str, x: F64, y: F64, radius: F64) {
  @pen.begin_path()
  @pen.arc(x, y, radius, 0.0, tau)
  @pen.fill_style = color
  @pen.fill()
}

pub fn Prop.oval(self, color: Str, x: F64, y: F64, across: F64, up: F64) {
  @pen.save()
  @pen.transform(across, 0.0, 0.0, up, x, y)
  @disc(color, 0.0, 0.0, 1.0)
  @pen.restore()
}

pub fn Prop.shape(self, color: Str, corners: [(F64, F64)]) {
  @trace(corners)
  @pen.fill_style = color
  @pen.fill()
}

pub fn Prop.line(self, color: Str, width: F64, corners: [(F64, F64)]) {
  @trace(corners)
  @pen.stroke_style = color
  @pen.line_width = width
  @pen.stroke()
}

fn Prop.trace(self, corners: [(F64, F64)]) {
  @pen.begin_path()
  for (x, y) in corners { @pen.line_to(x, y) }
}

// Where a point appears if it's `depth` meters behind the prop's front.
pub fn Prop.behind(self, point: (F64, F64), depth: F64) -> (F64, F64) {
  shrink = @distance / (@distance + depth)
  (@eye.x + (point.0 - @eye.x) * shrink, @eye.y + (point.1 - @eye.y) * shrink)
}

// A wall or a roof that runs back from one edge of the front. The edges of a solid go clockwise,
// and a face that's turned away from the eye is left out.
pub fn Prop.face(self, color: Str, from: (F64, F64), to: (F64, F64), depth: F64) {
  edge = Vector { x: to.0 - from.0, y: to.1 - from.1 }
  if edge.cross(@eye - Vector { x: from.0, y: from.1 }) <= 0.0 { return }
  @shape(color, [from, to, @behind(to, depth), @behind(from, depth)])
}

pub fn Prop.shadow(self, width: F64) {
  @oval("#1c3a2a33", 0.0, 0.0, width, min(width * @eye.y.abs() / @distance, width) * 0.7)
}
