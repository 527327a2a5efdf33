// A click is found by following a line of sight into the town. This checks it from the other end,
// by the flat shapes that each house makes on the screen, in the order that they're painted.
import math { pi }
import ../rules/camera { Camera }
import ../rules/houses { Outline }
import ../rules/lens { Lens }
import ../rules/place { Place }
import ../rules/pointing
import ../rules/ring { Spot }
import ../rules/streets { Street }
import ../rules/vector { Vector }

fn pixel_of(lens: Lens, house: House, point: (F64, F64), behind: F64) -> Vector {
  in_town = Vector { x: point.0, y: point.1 - drum.radius }.turned(drum.angle_of(house.door))
  lens.project(in_town, F64(house.street) * 30.0 + 6.5 + behind)
}

fn box(half: F64, top: F64) -> Outline { [(-half, 0.0), (-half, top), (half, top), (half, 0.0)] }

fn is_in_convex(pixel: Vector, corners: [Vector]) -> Bool {
  sides = List.filled_by(corners.size, i => {
    (corners[(i + 1) % corners.size] - corners[i]).cross(pixel - corners[i])
  })

  sides.all(side => side >= 0.0) or sides.all(side => side <= 0.0)
}

// Whether a pixel is on the front or a side of a solid that's `depth` meters deep.
fn is_on_solid(lens: Lens, house: House, outline: Outline, depth: F64, pixel: Vector) -> Bool {
  front = outline.map(point => pixel_of(lens, house, point, 0.0))
  back = outline.map(point => pixel_of(lens, house, point, depth))
  if is_in_convex(pixel, front) { return true }
  for i in 0..front.size {
    next = (i + 1) % front.size
    if is_in_convex(pixel, [front[i], front[next], back[next], back[i]]) { return true }
  }

  false
}

fn is_on_house(lens: Lens, house: House, pixel: Vector) -> Bool {
  (half, eaves) = (house.width / 2.0, house.wall_height())
  steps = [(1.0, 1.2), (0.66, 2.3), (0.32, 3.4)].map(((share, y)) => box(half * share, eaves + y))
  is_on_solid(lens, house, box(half, eaves), 7.0, pixel)
    or is_on_solid(lens, house, house.roof_line(), 7.0, pixel)
    or (house.roof == :stepped and steps.any(step => is_on_solid(lens, house, step, 0.01, pixel)))
}

fn house_painted_at(lens: Lens, street: Street, pixel: Vector) -> House? {
  for row in houses.houses[street..] {
    painted = row.sorted_by(house => drum.point_above(house.door, 0.0).dot(lens.eye))
    if painted.last_where(house => is_on_house(lens, house, pixel)) is some(house) { return house }
  }

  none
}

test "a click picks the house that's painted there, and no house where none is" (
  street: Street,
  spot: Spot,
  is_looking_up: Bool,
  target: (Street, Spot),
) {
  camera = Camera {
    ..Camera.on(Place { spot }),
    depth: F64(street) * 30.0,
    zoom: if is_looking_up { 1.0 } else { 0.0 },
  }

  lens = Lens(camera, 1280.0, 800.0)
  near = houses.nearest(max(street, target.0), target.1)
  for across in -4..=4 {
    for up in [-1.0, 0.7, 1.6, 2.5, 3.6] {
      (x, y) = (F64(across), near.wall_height() + up)
      pixel = pixel_of(lens, near, (x, y), 0.0)
      painted = house_painted_at(lens, street, pixel)

      // Right on an edge, either answer will do.
      around = List.filled_by(8, i => pixel + Vector { x: 1.5 }.turned(F64(i) * pi / 4.0))
      if around.any(other => house_painted_at(lens, street, other) != painted) { continue }
      match pointing.target_at(lens, pixel) {
        :house(house) => expect painted == house
        :place(place) => expect painted is none or is_landmark(place)
      }
    }
  }
}

// A spoke, the tower and the apple tree stand in front of houses.
fn is_landmark(place: place.Destination) -> Bool {
  place.height > 0 or (place.street, place.spot) is (0, 354_000) | (1, 50_000)
}
