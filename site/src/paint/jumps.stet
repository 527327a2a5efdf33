// The mark where she lands, and the trail of her latest jump.
import ../rules/drum
import ../rules/streets { Street }
import ../rules/visit { Visit }
import ./easel { Easel }
import ./people { visitor_color }
import ./pins
import ./trails { Trail }

pub fn paint_trail(easel: Easel, street: Street, visit: Visit) {
  jump = visit.last_jump else return
  depth = drum.meters(jump.from.depth)
  glow = jump.glow(visit.seconds) * easel.opacity_at(depth)
  if jump.from.nearest_street() != street or glow == 0.0 { return }
  (flown, now) = (jump.time_in_air(visit.seconds), jump.age(visit.seconds))
  easel.use_pixels(opacity: glow)
  trail = Trail { flight: jump.flight, flown, now, depth }
  trails.paint_trail(easel, trail, visit.camera.stillness, visitor_color, 3.0)
  if visit.latest == :visitor {
    trails.paint_dotted_curve(easel, trail, glow * visit.camera.stillness, visitor_color)
  }
}

// It's a target, which is big enough to find however far off it is.
pub fn paint_mark(easel: Easel, visit: Visit) {
  mark = visit.mark() else return
  depth = drum.meters(mark.depth)
  pixel = easel.lens.project(drum.point_above(mark.spot, 0.0), depth)
  size = max(0.8 * easel.lens.scale_at(depth), 8.0)
  easel.use_pixels()
  for (color, share) in [
    ("#2f2a3a", 1.15),
    (visitor_color, 1.0),
    ("#fffaf0", 0.7),
    (visitor_color, 0.3),
  ] {
    easel.fill(color, () => easel.trace_dot(pixel, size * share))
  }

  if not easel.lens.shows(pixel, 0.0) {
    pins.paint_label(easel, "Landing this way", pixel, "#2f2a3a")
  }
}
