// The visitor's apples, and the throw that she's aiming.
import ../rules/drum
import ../rules/streets { Street }
import ../rules/vector { Vector }
import ../rules/visit { Visit }
import ./easel { Easel }

// A throw that's being aimed shows a dot for each tenth of a second, up to this many.
const most_dots = 160

pub fn paint_apples(easel: Easel, street: Street, visit: Visit) {
  depth = streets.road_depth(street)
  for apple in visit.falls.apples {
    if apple.fall.street == street {
      paint_fruit(easel, apple.fall.position(visit.seconds), depth)
    }
  }
}

pub fn paint_aim(easel: Easel, visit: Visit) {
  fall = visit.aimed_apple()?.fall else return
  depth = streets.road_depth(fall.street)
  if easel.opacity_at(depth) == 0.0 { return }
  stillness = visit.view.camera.stillness
  dots = List.filled_by(((fall.seconds else 0.0) * 10.0).to_int_clamped(0, most_dots), i => {
    easel.lens.project(fall.flight.trail_at(F64(i + 1) / 10.0, 0.0, stillness), depth)
  })

  easel.use_pixels()
  easel.fill("#2f2a3a", () => for dot in dots { easel.trace_dot(dot, 4.0) })
  easel.fill("#ffd45e", () => for dot in dots { easel.trace_dot(dot, 2.7) })
}

// However far off it is, it's big enough to follow.
fn paint_fruit(easel: Easel, point: Vector, depth: F64) {
  prop = easel.hang(point, drum.angle_to(point), depth, 2.0) else return
  size = max(0.36, 4.5 / prop.scale)
  prop.disc("#fffaf0", 0.0, 0.0, size * 1.22)
  prop.disc("#e2352a", 0.0, 0.0, size)
  prop.oval("#3f8a4d", size * 0.35, size * 1.1, size * 0.5, size * 0.26)
}
