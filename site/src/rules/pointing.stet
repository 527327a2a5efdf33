// What's under the pointer.
import ./drum
import ./flight { Flight }
import ./houses { House, house_depth, setback }
import ./lens { Lens }
import ./place { Destination, hub_height }
import ./ring { Spot }
import ./streets { Street, street_count, street_spacing }
import ./vector { Vector }
import ./waterworks { Cascade }

pub type Target = house(House) | place(Destination)

// The nearest thing that's drawn at a pixel, or else the ground there.
pub fn target_at(lens: Lens, pixel: Vector) -> Target {
  for street in 0..street_count {
    if landmark_at(lens, pixel, street) is some(destination) { return :place(destination) }
    if house_at(lens, pixel, street) is some(house) { return :house(house) }
  }

  :place(ground_at(lens, pixel))
}

fn house_at(lens: Lens, pixel: Vector, street: Street) -> House? {
  front = drum.meters(street * street_spacing) + setback
  if front <= lens.cut_depth() { return none }

  // A roof or a side wall is found by trying slices through the house, from front to back.
  for slice in 0..=7 {
    point = lens.point_under(pixel, front + house_depth * F64(slice) / 7.0)
    house = houses.nearest(street, drum.spot_below(point))
    if is_in_upright(point, house.door, house.width, house.height()) { return house }
  }

  none
}

// A spoke leads to its hub, and a tower or a tree to its own foot.
fn landmark_at(lens: Lens, pixel: Vector, street: Street) -> Destination? {
  depth = drum.meters(street * street_spacing)
  if depth <= lens.cut_depth() { return none }
  point = lens.point_under(pixel, depth)
  foot = streets.nearest_spoke(street, drum.spot_below(point))

  // The farther spokes are thin lattices, so a click goes through them to the houses behind.
  is_her_street = (depth - lens.depth).abs() < drum.meters(street_spacing) / 2.0
  if is_her_street and is_in_upright(point, foot, 2.4, drum.radius) {
    return Destination { street, spot: foot, height: hub_height }
  }

  for cascade in [Cascade.falls, Cascade.windfalls] {
    spout = cascade.waterfall().spout()
    (spot, top) = (drum.spot_below(spout), drum.height_of(spout) + 5.0)
    is_hit = is_in_upright(lens.point_under(pixel, cascade.depth()), spot, 4.0, top)
    if cascade.street == street and is_hit { return Destination { street, spot } }
  }

  none
}

// Whether a point is in a rectangle that stands on the ground.
fn is_in_upright(point: Vector, foot: Spot, width: F64, height: F64) -> Bool {
  local = point.turned(-drum.angle_of(foot))
  local.x.abs() <= width / 2.0 and 0.0 <= local.y + drum.radius <= height
}

// The line of sight meets the ground just as a flight does, with depth in place of time.
fn ground_at(lens: Lens, pixel: Vector) -> Destination {
  heading = (lens.point_under(pixel, lens.depth) - lens.eye) / lens.distance
  far = Flight { start: lens.eye, velocity: heading }.age_at_radius(drum.radius) else 1e9
  depth = max(lens.depth - lens.distance + far, lens.depth)
  street = (depth / drum.meters(street_spacing)).round().to_int_clamped(0, street_count - 1)
  Destination { street, spot: drum.spot_below(lens.eye + heading * far) }
}
