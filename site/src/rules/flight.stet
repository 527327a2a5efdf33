// Free fall. Nothing pulls on a thing that's been let go, so from outside it just coasts. Every
// apple, ball and drop of water is a Flight, and every curve in town is one of these lines, seen
// from a floor that turns.
import ./drum
import ./vector { Vector }

// The axes are fixed to the stars, and match the town's at the moment of letting go.
pub data Flight { start: Vector, velocity: Vector }

// `push` is the throw as the townsfolk see it. The thing also keeps the speed of the hand.
pub fn Flight.thrown(from: Vector, push: Vector = Vector {}) -> Flight {
  Flight { start: from, velocity: drum.velocity_at(from) + push }
}

// The throw that reaches a place in town after this many seconds.
pub fn Flight.aimed(from: Vector, to: Vector, seconds: F64) -> Flight {
  Flight { start: from, velocity: (to.turned(drum.spin * seconds) - from) / seconds }
}

// Where it is, as seen from outside, `age` seconds after it was let go.
pub fn Flight.outside(self, age: F64) -> Vector { @start + @velocity * age }

pub fn Flight.in_town(self, age: F64) -> Vector { @outside(age).turned(-drum.spin * age) }

// Where its trail passes at `age`, for a watcher who is looking at it at the later age `now`. The
// point is in the town's axes as they are now. `stillness` is 0 for a watcher who turns with the
// town, and 1 for one who is at rest outside.
pub fn Flight.trail_at(self, age: F64, now: F64, stillness: F64) -> Vector {
  @outside(age).turned(-drum.spin * (age + stillness * (now - age)))
}

// When it comes down to this distance from the axis. A thing that's at rest never does.
pub fn Flight.age_at_radius(self, radius: F64) -> F64? {
  speed = @velocity.length()
  if speed < 1e-9 { return none }
  heading = @velocity / speed
  sideways = @start.cross(heading)
  half_chord = max(radius * radius - sideways * sideways, 0.0).sqrt()
  (half_chord - @start.dot(heading)) / speed
}

// How far it has moved round the town by this age, in meters of street with the spin. That can be
// more than a lap.
pub fn Flight.drift(self, age: F64) -> F64 {
  end = @outside(age)
  swept = @start.cross(end).atan2(@start.dot(end))
  (swept - drum.spin * age) * drum.radius
}

// It starts inside the drum, and is slower than 100 meters a second each way.
spec fn is_ordinary(flight: Flight) -> Bool {
  flight.start.x.abs() <= 58.0
    and flight.start.y.abs() <= 58.0
    and flight.velocity.x.abs() <= 100.0
    and flight.velocity.y.abs() <= 100.0
}

// For an hour, it's never a micron from the line that it set out on.
pub proof fn stays_on_its_line(flight: Flight, age: F64) {
  require is_ordinary(flight), 0.0 <= age <= 3600.0

  spec moved = flight.outside(age) - flight.start
  claim (moved.x - flight.velocity.x * age).abs() <= 1e-7
  claim (moved.y - flight.velocity.y * age).abs() <= 1e-7
}

// It never bends, speeds up or slows down. Halfway between any two times, it's halfway between the
// two places.
pub proof fn never_bends(flight: Flight, first: F64, last: F64) {
  require is_ordinary(flight), 0.0 <= first <= 3600.0, 0.0 <= last <= 3600.0

  spec halfway = (flight.outside(first) + flight.outside(last)) / 2.0
  spec found = flight.outside((first + last) / 2.0)
  claim (found.x - halfway.x).abs() <= 1e-7 and (found.y - halfway.y).abs() <= 1e-7
}

// The age that's given for its landing is one at which it's on the ground, within a millimeter.
pub proof fn lands_on_the_ground(flight: Flight, radius: F64) {
  require is_ordinary(flight), 50.0 <= radius <= 58.0
  require flight.start.length() <= radius, flight.velocity.length() >= 0.1
  claim flight.age_at_radius(radius) is some(age)
    and (flight.outside(age).length() - radius).abs() <= 0.001

  spec speed = flight.velocity.length()
  spec heading = flight.velocity / speed
  spec sideways = flight.start.cross(heading)
  spec ahead = flight.start.dot(heading)
  spec half_chord = max(radius * radius - sideways * sideways, 0.0).sqrt()
  spec end = flight.outside((half_chord - ahead) / speed)
  prove (heading.dot(heading) - 1.0).abs() <= 1e-13
  prove heading.x.abs() <= 1.001 and heading.y.abs() <= 1.001
  prove (sideways * sideways + ahead * ahead - flight.start.dot(flight.start)).abs() <= 1e-8
  prove flight.start.dot(flight.start) <= radius * radius + 1e-8
  prove (half_chord * half_chord + sideways * sideways - radius * radius).abs() <= 1e-7
  prove 0.0 <= half_chord <= 59.0 and ahead.abs() <= 120.0
  prove (end.x - (flight.start.x + heading.x * (half_chord - ahead))).abs() <= 1e-9
  prove (end.y - (flight.start.y + heading.y * (half_chord - ahead))).abs() <= 1e-9
  prove (end.dot(end) - radius * radius).abs() <= 1e-4
}
