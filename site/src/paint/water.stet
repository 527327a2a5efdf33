// Waterfalls and their basins. Every drop is painted where its own flight has taken it.
import ../rules/basin { Basin }
import ../rules/drum
import ../rules/vector { Vector }
import ../rules/visit { Visit }
import ../rules/waterfall { Stream, Waterfall, water_level }
import ../rules/waterworks { Cascade, seconds_between_windfalls }
import ./easel { Easel }
import ./spouts

const drops_a_second = 7.0

// The outline of each cascade's sheet of water, which stands still in town.
const sheets: List<List<Vector>> = Cascade.all.map(cascade => outline(cascade.waterfall()))

fn outline(waterfall: Waterfall) -> List<Vector> {
  streams = waterfall.streams
  course(streams[0]) + course(streams[streams.size - 1]).reversed()
}

fn course(stream: Stream) -> List<Vector> {
  List.filled_by(91, i => stream.flight.in_town(stream.seconds * F64(i) / 90.0))
}

pub fn paint_cascade(easel: Easel, cascade: Cascade, visit: Visit) {
  (waterfall, depth) = (cascade.waterfall(), cascade.depth())
  if easel.opacity_at(depth) == 0.0 { return }
  spouts.paint_spout(easel, cascade)
  if cascade == :windfalls {
    paint_basin(easel, waterfall.basin, depth, "#c08a4a", "#d8382c")
    return paint_windfalls(easel, waterfall, depth, visit.seconds)
  }

  paint_basin(easel, waterfall.basin, depth, "#d9d2c5", "#2f9fe0")
  paint_sheet(easel, sheets[Int(cascade)], depth, 0.85 - 0.6 * visit.view.camera.stillness)
  easel.use_pixels(opacity: easel.opacity_at(depth))
  easel.fill("#f2fcff", () => {
    for i, stream in waterfall.streams {
      trace_drops(easel, stream, depth, visit.seconds + F64(i) * 0.37)
      trace_foam(easel, stream, depth, visit.seconds + F64(i))
    }
  })
}

fn paint_basin(easel: Easel, basin: Basin, depth: F64, rim: Str, contents: Str) {
  from = drum.angle_of(basin.start)
  to = from + drum.meters(basin.width) / drum.radius
  (top, near, far, lip) = (drum.radius - water_level, depth - 1.7, depth + 1.7, 0.3 / drum.radius)
  easel.use_pixels(opacity: easel.opacity_at(depth))
  for color in [rim, "#2f2a3a30"] {
    easel.fill(
      color,
      () => easel.trace_between((drum.radius, near), (top, near), from - lip, to + lip),
    )
  }

  easel.fill(rim, () => easel.trace_between((top, near), (top, far), from - lip, to + lip))
  easel.fill(contents, () => easel.trace_between((top, near + 0.35), (top, far - 0.35), from, to))
}

fn paint_sheet(easel: Easel, sheet: [Vector], depth: F64, opacity: F64) {
  easel.use_pixels(opacity: opacity * easel.opacity_at(depth))
  easel.fill("#6cc8f5", () => easel.trace_line(sheet, depth))
  easel.stroke("#3aa9ea", 0.4 * easel.lens.scale_at(depth), () => easel.trace_line(sheet, depth))
}

fn trace_drops(easel: Easel, stream: Stream, depth: F64, seconds: F64) {
  size = max(0.13 * easel.lens.scale_at(depth), 0.7)
  var age = seconds.floor_mod(1.0 / drops_a_second)
  while age < stream.seconds {
    easel.trace_dot(easel.lens.project(stream.flight.in_town(age), depth), size)
    age += 1.0 / drops_a_second
  }
}

fn trace_foam(easel: Easel, stream: Stream, depth: F64, seconds: F64) {
  pixel = easel.lens.project(drum.point_above(stream.landing, water_level + 0.15), depth)
  easel.trace_dot(pixel, (0.33 + 0.1 * (seconds * 9.0).sin()) * easel.lens.scale_at(depth))
}

fn paint_windfalls(easel: Easel, waterfall: Waterfall, depth: F64, seconds: F64) {
  stream = waterfall.middle_stream()
  easel.fill("#e2352a", () => {
    var age = seconds.floor_mod(seconds_between_windfalls)
    while age < stream.seconds {
      pixel = easel.lens.project(stream.flight.in_town(age), depth)
      easel.trace_dot(pixel, 0.36 * easel.lens.scale_at(depth))
      age += seconds_between_windfalls
    }
  })
}
