// Free fall. Nothing pulls on a thing that's been let go, so from outside it just coasts. Every
// apple, ball, jump and drop of water is a Flight, and every curve in town is one of these lines,
// seen from a floor that turns.
import ./chord
import ./drum
import ./vector { Vector }

// The axes are fixed to the stars, and match the town's at the moment of letting go.
pub data Flight { start: Vector, velocity: Vector }

// `push` is the throw as the townsfolk see it. The thing also keeps the speed of the hand.
pub fn Flight.thrown(from: Vector, push: Vector = Vector {}) -> Flight {
  Flight { start: from, velocity: drum.velocity_at(from) + push }
}

// The throw that reaches a place in town after this many seconds.
pub fn Flight.aimed(from: Vector, to: Vector, seconds: F64) -> Flight {
  Flight { start: from, velocity: (to.turned(drum.spin * seconds) - from) / seconds }
}

// Where it is, as seen from outside, `age` seconds after it was let go.
pub fn Flight.outside(self, age: F64) -> Vector { @start + @velocity * age }

pub fn Flight.in_town(self, age: F64) -> Vector { @outside(age).turned(-drum.spin * age) }

// The rest of the same flight, as if it began at this age.
pub fn Flight.onward_from(self, age: F64) -> Flight {
  Flight { start: @in_town(age), velocity: @velocity.turned(-drum.spin * age) }
}

// Where its trail passes at `age`, for a watcher who is looking at it at the later age `now`. The
// point is in the town's axes as they are now. `stillness` is 0 for a watcher who turns with the
// town, and 1 for one who is at rest outside.
pub fn Flight.trail_at(self, age: F64, now: F64, stillness: F64) -> Vector {
  @outside(age).turned(-drum.spin * (age + stillness * (now - age)))
}

// When it comes down to this distance from the axis. A thing that's at rest never does.
pub fn Flight.age_at_radius(self, radius: F64) -> F64? {
  speed = @velocity.length()
  if speed < 1e-9 { return none }
  heading = @velocity / speed
  sideways = @start.cross(heading)
  half_chord = max(radius * radius - sideways * sideways, 0.0).sqrt()
  (half_chord - @start.dot(heading)) / speed
}

// How far it has moved round the town by this age, in meters of street with the spin. That can be
// more than a lap.
pub fn Flight.drift(self, age: F64) -> F64 {
  end = @outside(age)
  swept = @start.cross(end).atan2(@start.dot(end))
  (swept - drum.spin * age) * drum.radius
}

// It starts inside the drum, and is slower than 100 meters a second each way.
pub fn Flight.is_ordinary(self) -> Bool {
  @start.x.abs() <= 58.0
    and @start.y.abs() <= 58.0
    and @velocity.x.abs() <= 100.0
    and @velocity.y.abs() <= 100.0
}

// What each of the town's flights has to meet: it starts a centimeter or more above the ground or
// the water that it falls to, which is `radius` from the axis.
pub fn Flight.starts_above(self, radius: F64) -> Bool {
  @is_ordinary() and 50.0 <= radius <= 58.0 and @start.length() <= radius - 0.01
}

// A jump has to meet only this, since it may start just as far out as it ends.
pub fn Flight.starts_inside(self, radius: F64) -> Bool {
  @is_ordinary() and 50.0 <= radius <= 58.0 and @start.length() <= radius
}

// The straight line is proved for an hour. A slow thing can take far longer to land, so it's also
// proved for the first 200 meters, if those take less than 30,000 years.
spec fn is_covered(flight: Flight, age: F64) -> Bool {
  0.0 <= age <= 3600.0
    or (0.0 <= age <= 1e12
      and (flight.velocity.x * age).abs() <= 200.0
      and (flight.velocity.y * age).abs() <= 200.0)
}

// It's never a micron from the line that it set out on.
pub proof fn stays_on_its_line(flight: Flight, age: F64) {
  require flight.is_ordinary(), is_covered(flight, age)

  spec moved = flight.outside(age) - flight.start
  claim (moved.x - flight.velocity.x * age).abs() <= 1e-7
  claim (moved.y - flight.velocity.y * age).abs() <= 1e-7
}

// It never bends, speeds up or slows down. Halfway between any two times, it's halfway between the
// two places.
pub proof fn never_bends(flight: Flight, first: F64, last: F64) {
  require flight.is_ordinary(), is_covered(flight, first), is_covered(flight, last)

  spec halfway = (flight.outside(first) + flight.outside(last)) / 2.0
  spec found = flight.outside((first + last) / 2.0)
  claim (found.x - halfway.x).abs() <= 1e-7 and (found.y - halfway.y).abs() <= 1e-7
}

// Those two cover the whole of any fall, however slow.
pub proof fn whole_fall_is_covered(flight: Flight, radius: F64, landing: F64, age: F64) {
  require flight.starts_inside(radius), identical(flight.age_at_radius(radius), some(landing))
  require 0.0 <= age <= landing
  claim is_covered(flight, age)

  landing_is_at_end_of_chord(flight, radius, landing)
  prove 0.0 <= flight.velocity.length() * age <= flight.velocity.length() * landing
  chord.parts_are_shorter(flight.velocity, age)
}

// The age that's given for its landing is one at which it's on the ground, within a millimeter.
// Only a thing that's at rest has none.
pub proof fn lands_on_the_ground(flight: Flight, radius: F64) {
  require flight.starts_inside(radius)
  claim (flight.age_at_radius(radius) is none) == (flight.velocity.length() < 1e-9)
  claim if flight.age_at_radius(radius) is some(age) {
    (flight.outside(age).length() - radius).abs() <= 0.001
  }

  if flight.age_at_radius(radius) is some(age) {
    spec heading = flight.velocity / flight.velocity.length()
    spec way = flight.velocity.length() * age
    landing_is_at_end_of_chord(flight, radius, age)
    chord.follows_heading(flight.start, flight.velocity, age)
    chord.end_is_on_circle(flight.start, heading, radius, way, flight.outside(age))
  }
}

// The line meets the ground twice, and its landing is the time that's still to come. For a thing
// that's let go right on the ground, rounding may put that a millimeter's travel ago.
pub proof fn lands_in_the_future(flight: Flight, radius: F64, landing: F64) {
  require flight.starts_inside(radius), identical(flight.age_at_radius(radius), some(landing))
  claim if flight.start.length() <= radius - 0.01 { landing > 0.0 }
  claim flight.velocity.length() * landing >= -0.001

  landing_is_at_end_of_chord(flight, radius, landing)
  chord.way_ends_on_circle(flight.start, flight.velocity / flight.velocity.length(), radius)
}

// Until it lands, it's never under the ground by more than a millimeter.
pub proof fn stays_above_the_ground(flight: Flight, radius: F64, landing: F64, age: F64) {
  require flight.starts_inside(radius), identical(flight.age_at_radius(radius), some(landing))
  require 0.0 <= age <= landing
  claim flight.outside(age).length() <= radius + 0.001

  spec speed = flight.velocity.length()
  landing_is_at_end_of_chord(flight, radius, landing)
  prove 0.0 <= speed * age <= speed * landing
  chord.follows_heading(flight.start, flight.velocity, age)
  chord.part_is_inside(
    flight.start,
    flight.velocity / speed,
    radius,
    speed * age,
    flight.outside(age),
  )
}

// After `landing` seconds, which are still to come, it's within a millimeter of the ground.
pub spec fn comes_down(flight: Flight, radius: F64, landing: F64) -> Bool {
  landing > 0.0 and (flight.outside(landing).length() - radius).abs() <= 0.001
}

// At this age it's above the ground, and where a steady speed along its line has taken it.
pub spec fn is_on_its_way(flight: Flight, radius: F64, age: F64) -> Bool {
  moved = flight.outside(age) - flight.start
  (moved.x - flight.velocity.x * age).abs() <= 1e-7
    and (moved.y - flight.velocity.y * age).abs() <= 1e-7
    and flight.outside(age).length() <= radius + 0.001
}

// All of the above together, for the town's own flights to use.
pub proof fn falls_straight_to_the_ground(flight: Flight, radius: F64, landing: F64, age: F64) {
  require flight.starts_above(radius), identical(flight.age_at_radius(radius), some(landing))
  claim comes_down(flight, radius, landing)
  claim if 0.0 <= age <= landing { is_on_its_way(flight, radius, age) }

  lands_on_the_ground(flight, radius)
  lands_in_the_future(flight, radius, landing)
  if 0.0 <= age <= landing {
    whole_fall_is_covered(flight, radius, landing, age)
    stays_on_its_line(flight, age)
    stays_above_the_ground(flight, radius, landing, age)
  }
}

proof fn landing_is_at_end_of_chord(flight: Flight, radius: F64, landing: F64) {
  require flight.starts_inside(radius), identical(flight.age_at_radius(radius), some(landing))

  spec speed = flight.velocity.length()
  spec way = chord.way_to_circle(flight.start, flight.velocity / speed, radius)
  claim 1e-9 <= speed <= 142.0 and chord.is_unit(flight.velocity / speed)
  claim (speed * landing - way).abs() <= 1e-12
  claim landing.abs() <= 1e12 and (speed * landing).abs() <= 181.0

  chord.heading_is_unit(flight.velocity)

  // The chord is at most 180 meters long, which is what bounds the time.
  chord.way_ends_on_circle(flight.start, flight.velocity / speed, radius)
}
