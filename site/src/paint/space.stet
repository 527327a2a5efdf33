// What's outside the town: the stars, the window at the far end and the cut edge of the hull.
import browser
import math { tau }
import random
import ../rules/drum
import ../rules/lens { hull_thickness }
import ../rules/vector { Vector }
import ./easel { Easel }

pub const far_end = 270.0

const night = "#0d1430"
const window_radius = 36.0

// Each star is somewhere in a disc of radius 1.
const stars: List<Vector> = scatter_stars()

fn scatter_stars() -> List<Vector> {
  var dice = random.new(7)
  List.filled_by(420, _ => Vector { x: dice.float().sqrt() }.turned(dice.float() * tau))
}

// `turned` is how far the drum has turned since the visit began.
pub fn paint_stars(easel: Easel, turned: F64) {
  lens = easel.lens
  easel.use_pixels()
  easel.pen.fill_style = night
  easel.pen.fill_rect(0.0, 0.0, lens.width, lens.height)
  reach = lens.width.hypot(lens.height) * 0.6
  easel.fill("#dfe6ff", () => trace_stars(easel, stars, lens.center, reach, turned))
}

fn trace_stars(easel: Easel, field: [Vector], center: Vector, reach: F64, turned: F64) {
  for i, star in field {
    pixel = center + star.turned(turned + easel.lens.down) * reach
    if easel.lens.shows(pixel, 2.0) { easel.trace_dot(pixel, 0.45 + F64(i % 5) * 0.2) }
  }
}

pub fn paint_far_end(easel: Easel) {
  easel.use_pixels()
  easel.band("#b9c4bd", 0.0, drum.radius + 0.5, far_end)
  easel.band("#d6dbcd", 0.0, 48.0, far_end)
  easel.band("#9fb0b4", 0.0, window_radius + 2.5, far_end)
}

// The window is painted after the haze, which would wash out its stars.
pub fn paint_window(easel: Easel, turned: F64) {
  center = easel.lens.project(Vector {}, far_end)
  size = window_radius * easel.lens.scale_at(far_end)
  easel.use_pixels()
  easel.band("#33477a", 0.0, window_radius, far_end)
  easel.fill("#eef2ff", () => trace_stars(easel, stars[..50], center, size * 0.96, turned))
  planet = center + Vector { x: 0.62 * size }.turned(turned + easel.lens.down - 1.0)
  easel.fill("#86c5f0", () => easel.trace_dot(planet, size * 0.2))
  easel.stroke("#c9d6d8", size * 0.025, () => {
    for i in 0..6 {
      easel.trace_line([Vector {}, drum.point_at(tau * F64(i) / 6.0, 21.0)], far_end)
    }
  })
}

pub fn paint_hull(easel: Easel) {
  (depth, ground) = (easel.lens.cut_depth(), drum.radius)
  easel.use_pixels()
  easel.band("#8793ad", ground + 3.0, ground + hull_thickness, depth)
  easel.band("#39425e", ground + 1.5, ground + 3.6, depth)
  easel.band("#6b4a38", ground + 0.2, ground + 1.7, depth)
  easel.band("#4f8a45", ground, ground + 0.35, depth)
  easel.stroke("#5d6a8c", 0.22 * easel.lens.scale_at(depth), () => {
    girder = List.filled_by(145, i => drum.point_at(tau * F64(i) / 144.0, -1.85 - 1.6 * F64(i % 2)))
    easel.trace_line(girder, depth)
  })

  for i in 0..12 { paint_arrow(easel, tau * (F64(i) + 0.5) / 12.0) }
}

// A plate on the hull that shows which way the drum turns.
fn paint_arrow(easel: Easel, angle: F64) {
  prop = easel.stand(angle, easel.lens.cut_depth() + 0.001, 6.0) else return
  prop.pen.global_alpha = 1.0
  prop.box("#39425e", -2.4, -3.55, 4.8, 1.8)
  for x in [-1.2, 0.0, 1.2] {
    prop.line("#ffd45e", 0.3, [(x - 0.3, -2.15), (x + 0.3, -2.65), (x - 0.3, -3.15)])
  }
}
