// The mark where she lands.
import ../rules/drum
import ../rules/visit { Visit }
import ./easel { Easel }
import ./people { visitor_color }
import ./pins

// It's a target, which is big enough to find however far off it is.
pub fn paint_mark(easel: Easel, visit: Visit) {
  mark = visit.mark() else return
  depth = drum.meters(mark.depth)
  pixel = easel.lens.project(drum.point_above(mark.spot, 0.0), depth)
  size = max(0.8 * easel.lens.scale_at(depth), 8.0)
  easel.use_pixels()
  for (color, share) in [
    ("#2f2a3a", 1.15),
    (visitor_color, 1.0),
    ("#fffaf0", 0.7),
    (visitor_color, 0.3),
  ] {
    easel.fill(color, () => easel.trace_dot(pixel, size * share))
  }

  if not easel.lens.shows(pixel, 0.0) {
    pins.paint_label(easel, "Landing this way", pixel, "#2f2a3a")
  }
}
