// The visitor's apples, and their trails.
import ../rules/apple { Apple }
import ../rules/drum
import ../rules/streets { street_spacing }
import ../rules/vector { Vector }
import ../rules/visit { Visit }
import ./easel { Easel }
import ./trails { Trail }

// A trail stays this many seconds after its apple has landed, which is time to switch views.
const afterglow = 20.0

pub fn paint_apple(easel: Easel, apple: Apple, visit: Visit) {
  depth = drum.meters(apple.street * street_spacing)
  if easel.opacity_at(depth) == 0.0 { return }
  (flown, now) = (apple.time_in_air(visit.seconds), apple.age(visit.seconds))
  glow = ((afterglow - (now - flown)) / 4.0).clamp(0.0, 1.0)
  if glow > 0.0 {
    easel.use_pixels(opacity: glow * easel.opacity_at(depth))
    trail = Trail { flight: apple.flight, flown, now, depth }
    trails.paint_trail(easel, trail, visit.camera.stillness, "#ffd45e", 3.0)
  }

  paint_fruit(easel, apple.position(visit.seconds), depth)
}

// However far off it is, it's big enough to follow.
fn paint_fruit(easel: Easel, point: Vector, depth: F64) {
  prop = easel.hang(point, drum.angle_to(point), depth, 2.0) else return
  size = max(0.36, 4.5 / prop.scale)
  prop.disc("#fffaf0", 0.0, 0.0, size * 1.22)
  prop.disc("#e2352a", 0.0, 0.0, size)
  prop.oval("#3f8a4d", size * 0.35, size * 1.1, size * 0.5, size * 0.26)
}
