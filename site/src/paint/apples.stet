// The visitor's apples, and their trails.
import ../rules/drum
import ../rules/streets { Street }
import ../rules/vector { Vector }
import ../rules/visit { Visit }
import ./easel { Easel }
import ./trails { Trail }

// A throw that's being aimed shows a dot for each tenth of a second, up to this many.
const most_dots = 160

pub fn paint_trails(easel: Easel, street: Street, visit: Visit) {
  depth = streets.road_depth(street)
  for i, apple in visit.apples {
    (flown, now) = (apple.time_in_air(visit.seconds), apple.age(visit.seconds))
    glow = apple.glow(visit.seconds) * easel.opacity_at(depth)
    if apple.street != street or glow == 0.0 { continue }
    easel.use_pixels(opacity: glow)
    trail = Trail { flight: apple.flight, flown, now, depth }
    trails.paint_trail(easel, trail, visit.camera.stillness, "#ffd45e", 3.0)
    if visit.latest == :apple and i == visit.apples.size - 1 {
      trails.paint_dotted_curve(easel, trail, glow * visit.camera.stillness, "#ffd45e")
    }
  }
}

pub fn paint_apples(easel: Easel, street: Street, visit: Visit) {
  depth = streets.road_depth(street)
  for apple in visit.apples {
    if apple.street == street { paint_fruit(easel, apple.position(visit.seconds), depth) }
  }
}

pub fn paint_aim(easel: Easel, visit: Visit) {
  apple = visit.aimed_apple() else return
  depth = streets.road_depth(apple.street)
  if easel.opacity_at(depth) == 0.0 { return }
  dots = List.filled_by(((apple.seconds else 0.0) * 10.0).to_int_clamped(0, most_dots), i => {
    easel.lens.project(apple.flight.trail_at(F64(i + 1) / 10.0, 0.0, visit.camera.stillness), depth)
  })

  easel.use_pixels()
  easel.fill("#2f2a3a", () => for dot in dots { easel.trace_dot(dot, 4.0) })
  easel.fill("#ffd45e", () => for dot in dots { easel.trace_dot(dot, 2.7) })
}

// However far off it is, it's big enough to follow.
fn paint_fruit(easel: Easel, point: Vector, depth: F64) {
  prop = easel.hang(point, drum.angle_to(point), depth, 2.0) else return
  size = max(0.36, 4.5 / prop.scale)
  prop.disc("#fffaf0", 0.0, 0.0, size * 1.22)
  prop.disc("#e2352a", 0.0, 0.0, size)
  prop.oval("#3f8a4d", size * 0.35, size * 1.1, size * 0.5, size * 0.26)
}
