// What's under the pointer.
import ./drum
import ./flight { Flight }
import ./houses { House, Outline, house_depth }
import ./lens { Lens }
import ./place { Destination, hub_height }
import ./ring { Spot }
import ./streets { Street, meters_between_streets, street_count }
import ./vector { Vector }
import ./waterworks { Cascade }

pub type Target = house(House) | place(Destination)

// The nearest thing that's drawn at a pixel, or else the ground there.
pub fn target_at(lens: Lens, pixel: Vector) -> Target {
  for street in 0..street_count {
    if landmark_at(lens, pixel, street) is some(destination) { return :place(destination) }
    if house_at(lens, pixel, street) is some(house) { return :house(house) }
  }

  :place(ground_at(lens, pixel))
}

fn house_at(lens: Lens, pixel: Vector, street: Street) -> House? {
  front = houses.front_depth(street)
  if front <= lens.cut_depth() { return none }
  (near, far) = (lens.point_under(pixel, front), lens.point_under(pixel, front + house_depth))
  hits = houses.houses[street].filter_map(house => {
    way_into(house, near, far).map(way => (way, house))
  })

  hits.min_by(hit => hit.0).map(hit => hit.1)
}

// A line of sight passes `near` at the depth of the house's front, and `far` at that of its back.
// This is the share of that way at which it meets the house.
fn way_into(house: House, near: Vector, far: Vector) -> F64? {
  (from, to) = (from_foot(near, house.door), from_foot(far, house.door))
  if house.gable_steps().any(step => way_across(step, from, from) is not none) { return 0.0 }
  [house.walls(), house.roof_line()].filter_map(outline => way_across(outline, from, to)).min()
}

// How far along a line is when it's first inside every edge of an outline.
fn way_across(outline: Outline, from: Vector, to: Vector) -> F64? {
  corners = outline.map(((x, y)) => Vector { x, y })
  var enters = 0.0, leaves = 1.0
  for i, corner in corners {
    edge = corners[(i + 1) % corners.size] - corner

    // These are positive outside the edge.
    (before, after) = (edge.cross(from - corner), edge.cross(to - corner))
    if before > 0.0 and after > 0.0 { return none }
    if before > 0.0 { enters = max(enters, before / (before - after)) }
    if after > 0.0 { leaves = min(leaves, before / (before - after)) }
  }

  if enters <= leaves { enters } else { none }
}

// A spoke leads to its hub, and a tower or a tree to its own foot.
fn landmark_at(lens: Lens, pixel: Vector, street: Street) -> Destination? {
  depth = streets.road_depth(street)
  if depth <= lens.cut_depth() { return none }
  point = lens.point_under(pixel, streets.spoke_depth(street))
  foot = streets.nearest_spoke(street, drum.spot_below(point))

  // The farther spokes are thin lattices, so a click goes through them to the houses behind.
  is_her_street = (depth - lens.depth).abs() < meters_between_streets / 2.0
  if is_her_street and is_in_upright(point, foot, 2.4, drum.radius) {
    return Destination { street, spot: foot, height: hub_height }
  }

  for cascade in [Cascade.falls, Cascade.windfalls] {
    spout = cascade.waterfall().spout()
    (spot, top) = (drum.spot_below(spout), drum.height_of(spout) + 5.0)
    is_hit = is_in_upright(lens.point_under(pixel, cascade.depth()), spot, 4.0, top)
    if cascade.street == street and is_hit { return Destination { street, spot } }
  }

  none
}

// Whether a point is in a rectangle that stands on the ground.
fn is_in_upright(point: Vector, foot: Spot, width: F64, height: F64) -> Bool {
  local = from_foot(point, foot)
  local.x.abs() <= width / 2.0 and 0.0 <= local.y <= height
}

// How far a point is to the spinward side of a spot on the ground, and above it.
fn from_foot(point: Vector, foot: Spot) -> Vector {
  point.turned(-drum.angle_of(foot)) + Vector { y: drum.radius }
}

// The line of sight meets the ground just as a flight does, with depth in place of time.
fn ground_at(lens: Lens, pixel: Vector) -> Destination {
  heading = (lens.point_under(pixel, lens.depth) - lens.eye) / lens.distance
  far = Flight { start: lens.eye, velocity: heading }.age_at_radius(drum.radius) else 1e9
  depth = max(lens.depth - lens.distance + far, lens.depth)
  street = (depth / meters_between_streets).round().to_int_clamped(0, street_count - 1)
  Destination { street, spot: drum.spot_below(lens.eye + heading * far) }
}
