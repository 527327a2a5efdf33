// The geometry behind the proofs in flight.stet: a line that starts inside a circle, with rounding.
// There are no speeds or times here, so it holds however slowly the line is followed.
import ./vector { Vector }

pub spec fn is_near_axis(start: Vector) -> Bool { start.x.abs() <= 58.0 and start.y.abs() <= 58.0 }

pub spec fn is_unit(heading: Vector) -> Bool {
  heading.x.abs() <= 1.001
    and heading.y.abs() <= 1.001
    and (heading.dot(heading) - 1.0).abs() <= 1e-13
}

// How far it is along the line to where it leaves the circle.
pub spec fn way_to_circle(start: Vector, heading: Vector, radius: F64) -> F64 {
  sideways = start.cross(heading)
  max(radius * radius - sideways * sideways, 0.0).sqrt() - start.dot(heading)
}

// The square of the distance from the axis, after `way` meters of the line.
pub spec fn square_after(start: Vector, heading: Vector, way: F64) -> F64 {
  start.dot(start) + 2.0 * start.dot(heading) * way + way * way
}

pub proof fn heading_is_unit(velocity: Vector) {
  require velocity.x.abs() <= 100.0, velocity.y.abs() <= 100.0, velocity.length() >= 1e-9
  claim is_unit(velocity / velocity.length())
  claim velocity.length() <= 142.0
}

pub proof fn way_ends_on_circle(start: Vector, heading: Vector, radius: F64) {
  require is_near_axis(start), is_unit(heading), 50.0 <= radius <= 58.0, start.length() <= radius

  spec way = way_to_circle(start, heading, radius)
  claim -0.0009 <= way <= 180.0
  claim if start.length() <= radius - 0.01 { way >= 0.001 }
  claim (square_after(start, heading, way) - radius * radius).abs() <= 1e-6

  spec sideways = start.cross(heading)
  spec ahead = start.dot(heading)
  spec half_chord = max(radius * radius - sideways * sideways, 0.0).sqrt()
  prove (sideways * sideways + ahead * ahead - start.dot(start)).abs() <= 1e-8
  prove start.dot(start) <= radius * radius + 1e-8
  prove (half_chord * half_chord + sideways * sideways - radius * radius).abs() <= 1e-7
  prove 0.0 <= half_chord <= 59.0 and ahead.abs() <= 120.0
  prove half_chord * half_chord >= ahead * ahead - 2e-7
}

pub proof fn parts_are_shorter(velocity: Vector, age: F64) {
  spec speed = velocity.length()

  require velocity.x.abs() <= 100.0, velocity.y.abs() <= 100.0, 1e-9 <= speed <= 142.0
  require 0.0 <= age <= 1e12, 0.0 <= speed * age <= 181.0

  claim (velocity.x * age).abs() <= 200.0 and (velocity.y * age).abs() <= 200.0

  heading_is_unit(velocity)

  // Each part is the whole way, times a share of at most 1.
  prove (velocity.x * age - velocity.x / speed * (speed * age)).abs() <= 1e-9
  prove (velocity.y * age - velocity.y / speed * (speed * age)).abs() <= 1e-9
}

// Whether `point` is `way` meters along the line, but for rounding.
pub spec fn is_along(start: Vector, heading: Vector, way: F64, point: Vector) -> Bool {
  (point.x - (start.x + heading.x * way)).abs() <= 1e-9
    and (point.y - (start.y + heading.y * way)).abs() <= 1e-9
}

pub proof fn follows_heading(start: Vector, velocity: Vector, age: F64) {
  spec speed = velocity.length()

  require is_near_axis(start), velocity.x.abs() <= 100.0, velocity.y.abs() <= 100.0
  require 1e-9 <= speed <= 142.0, age.abs() <= 1e12, (speed * age).abs() <= 181.0

  claim is_along(start, velocity / speed, speed * age, start + velocity * age)

  heading_is_unit(velocity)
}

pub proof fn end_is_on_circle(
  start: Vector,
  heading: Vector,
  radius: F64,
  way: F64,
  point: Vector,
) {
  require is_near_axis(start), is_unit(heading), 50.0 <= radius <= 58.0, start.length() <= radius
  require (way - way_to_circle(start, heading, radius)).abs() <= 1e-12
  require is_along(start, heading, way, point)
  claim (point.length() - radius).abs() <= 0.001

  spec exact = way_to_circle(start, heading, radius)
  way_ends_on_circle(start, heading, radius)
  is_in_range(way, exact)
  distance_after(start, heading, way, point)
  nearly_the_same_square(start, heading, way, exact)
  root_is_near(
    point.dot(point),
    square_after(start, heading, way),
    square_after(start, heading, exact),
    radius,
  )
}

pub proof fn part_is_inside(start: Vector, heading: Vector, radius: F64, part: F64, point: Vector) {
  require is_near_axis(start), is_unit(heading), 50.0 <= radius <= 58.0, start.length() <= radius

  spec way = way_to_circle(start, heading, radius)

  require 0.0 <= part <= way + 2e-12, is_along(start, heading, part, point)

  claim point.length() <= radius + 0.001

  way_ends_on_circle(start, heading, radius)
  is_in_range(part, way)
  prove start.dot(start) <= radius * radius + 1e-8
  between_ends(start.dot(start), start.dot(heading), way, part, radius * radius)
  distance_after(start, heading, part, point)
  root_is_inside(point.dot(point), square_after(start, heading, part), radius)
}

proof fn is_in_range(part: F64, way: F64) {
  require -0.0009 <= way <= 180.0, (part - way).abs() <= 1e-12 or 0.0 <= part <= way + 2e-12
  claim part.abs() <= 181.0 and way.abs() <= 180.0
}

proof fn root_is_near(square: F64, rough: F64, exact: F64, radius: F64) {
  require 50.0 <= radius <= 58.0, (square - rough).abs() <= 1e-5, (rough - exact).abs() <= 1e-6
  require (exact - radius * radius).abs() <= 1e-6
  claim (square.sqrt() - radius).abs() <= 0.001
}

proof fn root_is_inside(square: F64, rough: F64, radius: F64) {
  require 50.0 <= radius <= 58.0, square >= 0.0, (square - rough).abs() <= 1e-5
  require rough <= radius * radius + 1e-4
  claim square.sqrt() <= radius + 0.001
}

proof fn nearly_the_same_square(start: Vector, heading: Vector, way: F64, other: F64) {
  require is_near_axis(start), is_unit(heading), other.abs() <= 180.0, (way - other).abs() <= 1e-12
  claim (square_after(start, heading, way) - square_after(start, heading, other)).abs() <= 1e-6
}

proof fn distance_after(start: Vector, heading: Vector, way: F64, point: Vector) {
  require is_near_axis(start), is_unit(heading), way.abs() <= 181.0
  require is_along(start, heading, way, point)
  claim (point.dot(point) - square_after(start, heading, way)).abs() <= 1e-5
  claim point.dot(point) >= 0.0

  spec exact = start + heading * way
  prove exact.x.abs() <= 240.0 and exact.y.abs() <= 240.0
  prove (point.dot(point) - exact.dot(exact)).abs() <= 2e-6
  prove (exact.dot(exact) - square_after(start, heading, way)).abs() <= 1e-6
}

// A parabola that opens upward is no higher between two points than it is at both.
proof fn between_ends(first: F64, slope: F64, way: F64, part: F64, limit: F64) {
  require 0.0 <= first <= 7000.0, slope.abs() <= 120.0, 0.0 <= limit <= 4000.0
  require way.abs() <= 180.0, 0.0 <= part <= way + 2e-12
  require first <= limit + 1e-8, first + 2.0 * slope * way + way * way <= limit + 2e-6
  claim first + 2.0 * slope * part + part * part <= limit + 1e-4

  if 2.0 * slope + part > 0.0 {
    prove part * (2.0 * slope + part) <= way * (2.0 * slope + way) + 1e-6
  } else {
    prove part * (2.0 * slope + part) <= 0.0
  }
}
