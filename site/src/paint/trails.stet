// The paths of falling things, as the camera has seen them. The same trail is a curve while the
// camera turns with the town, and straightens as the camera comes to rest.
import browser
import ../rules/fall { Fall, Faller }
import ../rules/flight { Flight }
import ../rules/streets { Street }
import ../rules/vector { Vector }
import ../rules/visit { Visit }
import ../rules/waterworks { Cascade, seconds_between_windfalls }
import ./easel { Easel }
import ./people { visitor_color }

// A slow apple can circle the town for minutes, so only this many seconds of its trail show.
const longest_trail = 30.0

// A trail stays this many seconds after its drop has landed.
const afterglow = 1.5

// `flown` is how long the thing was in the air, and `now` how long ago it was let go.
pub data Trail { flight: Flight, flown: F64, now: F64, depth: F64 }

// From its newest end to its oldest.
fn Trail.points(self, stillness: F64) -> List<Vector> {
  shown = min(@flown, longest_trail)
  pieces = (shown * 10.0).to_int_clamped(20, 300)
  List.filled_by(pieces + 1, i => {
    @flight.trail_at(@flown - shown * F64(i) / F64(pieces), @now, stillness)
  })
}

pub fn paint_trail(easel: Easel, trail: Trail, stillness: F64, color: Str, width: F64) {
  points = trail.points(stillness)
  easel.stroke("#1a224870", width + 2.0, () => easel.trace_line(points, trail.depth))
  easel.stroke(color, width, () => easel.trace_line(points, trail.depth))
}

// The trails of her apples on this street, and over them that of her latest jump.
pub fn paint_falls(easel: Easel, street: Street, visit: Visit) {
  for i, apple in visit.falls.apples {
    is_latest = visit.falls.latest == :apple and i == visit.falls.apples.size - 1
    if apple.fall.street == street { paint_fall(easel, apple.fall, is_latest, visit) }
  }

  if visit.falls.last_jump is some(jump) and jump.fall.street == street {
    paint_fall(easel, jump.fall, visit.falls.latest == :visitor, visit)
  }
}

table color_of(faller: Faller) -> Str {
  :apple   => "#ffd45e"
  :visitor => visitor_color
}

// Only the latest fall, which the report tells of, has a dotted curve too.
fn paint_fall(easel: Easel, fall: Fall, is_latest: Bool, visit: Visit) {
  (now, stillness) = (visit.seconds, visit.view.camera.stillness)
  depth = streets.road_depth(fall.street)
  glow = fall.glow(now) * easel.opacity_at(depth)
  if glow == 0.0 { return }
  easel.use_pixels(opacity: glow)
  trail = Trail { flight: fall.flight, flown: fall.time_in_air(now), now: fall.age(now), depth }
  paint_trail(easel, trail, stillness, color_of(fall.faller), 3.0)
  if is_latest {
    paint_dotted_curve(easel, trail, glow * stillness, color_of(fall.faller))
  }
}

// The same trail as the town saw it, which is added for a watcher outside. Its dots are spaced from
// its oldest end, so that they keep their places in town, and one more marks its newest.
fn paint_dotted_curve(easel: Easel, trail: Trail, opacity: F64, color: Str) {
  if opacity == 0.0 { return }
  points = trail.points(0.0)
  end = easel.lens.project(points[0], trail.depth)
  easel.use_pixels(opacity: opacity)
  easel.pen.set_line_dash([0.0, 9.0])
  for (shade, width) in [("#1a2248", 7.0), (color, 5.0)] {
    easel.stroke(shade, width, () => easel.trace_line(points.reversed(), trail.depth))
    easel.fill(shade, () => easel.trace_dot(end, width / 2.0))
  }

  easel.pen.set_line_dash(List<F64>())
}

// A stream is curved from anywhere, since each of its drops set out in a different direction. So
// from outside, a few drops are picked out and followed. Windfalls are so few that each has a line.
pub fn paint_tracers(easel: Easel, cascade: Cascade, visit: Visit) {
  (stream, depth) = (cascade.waterfall().middle_stream(), cascade.depth())
  stillness = visit.view.camera.stillness
  opacity =
    stillness * easel.opacity_at(depth) * (easel.lens.scale_at(depth) / easel.lens.scale).powi(2)
  if opacity == 0.0 { return }
  (gap, color, head_color) = if cascade == :windfalls {
    (seconds_between_windfalls, "#ffb09c", "#e2352a")
  } else {
    (max(stream.seconds / 5.0, 0.9), "#8fe6ff", "#fff")
  }

  var now = visit.seconds.floor_mod(gap)
  while now < stream.seconds + afterglow {
    flown = min(now, stream.seconds)
    easel.use_pixels(opacity: min(opacity, 1.0) * (1.0 - (now - flown) / afterglow))
    paint_trail(easel, Trail { flight: stream.flight, flown, now, depth }, stillness, color, 2.0)
    if now == flown {
      easel.fill(
        head_color,
        () => easel.trace_dot(easel.lens.project(stream.flight.in_town(now), depth), 3.5),
      )
    }

    now += gap
  }
}
