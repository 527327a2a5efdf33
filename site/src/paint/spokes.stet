// Each street's spoke, with its hub and its lift.
import math { tau }
import ../rules/drum
import ../rules/place { Place, hand_height }
import ../rules/streets { Street, street_spacing }
import ./easel { Easel }
import ./prop { Prop }
import ../rules/ring

const steel = "#fdf7e8"
const brass = "#d9a53a"
const hub_radius = 4.2

// Her lift is enlarged by `size`, as she is, and her half is painted last so that it's in front.
pub fn paint_spoke(easel: Easel, street: Street, visitor: Place, size: F64) {
  depth = streets.spoke_depth(street)
  foot = streets.nearest_spoke(street, visitor.spot)
  for spot in [ring.opposite(foot), foot] {
    prop = easel.stand(drum.angle_of(spot), depth, drum.radius) else continue
    paint_mast(prop)
    is_hers = visitor.depth == street * street_spacing and visitor.spot == spot
    if is_hers {
      paint_lift(prop, drum.meters(visitor.height), size)
    } else {
      paint_lift(prop, 0.0, 1.0)
    }
  }
}

fn paint_mast(prop: Prop) {
  top = drum.radius - hub_radius
  bracing = List.filled_by(25, i => (if i % 2 == 0 { -0.6 } else { 0.6 }, top * F64(i) / 24.0))
  prop.line("#5d6a8c", 0.13, bracing)
  for x in [-0.7, 0.7] {
    prop.box("#5d6a8c", x - 0.17, 0.0, 0.34, top)
    prop.box(steel, x - 0.11, 0.0, 0.16, top)
  }

  // Each mast carries half of the hub's ring.
  rim = List.filled_by(17, i => {
    angle = tau * (F64(i) - 8.0) / 32.0
    (hub_radius * angle.sin(), drum.radius - hub_radius * angle.cos())
  })

  prop.line("#5d6a8c", 0.7, rim)
  prop.line(brass, 0.45, rim)
  prop.box("#5d6a8c", -2.4, -0.1, 4.8, 0.3)
}

// The lift is a glass ball, so it's the same whichever way up she is.
fn paint_lift(prop: Prop, height: F64, size: F64) {
  prop.disc(brass, 0.0, height + hand_height, 2.05 * size)
  prop.disc("#d8f1fb", 0.0, height + hand_height, 1.82 * size)
}
