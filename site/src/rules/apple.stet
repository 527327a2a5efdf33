// An apple that the visitor has dropped or thrown.
import ./drum
import ./fall
import ./flight { Flight }
import ./streets { Street }
import ./vector { Vector }
import ./visitor { Visitor }

pub type Apple {
  pub readonly flight: Flight,
  pub readonly street: Street,
  pub readonly let_go_at: F64,
  // How long it's in the air, unless it never lands.
  pub readonly seconds: F64?,
}
  // Her hand is found by sines and cosines, which the prover can't follow, so this is checked for
  // each apple as it's made.
  where flight.starts_above(drum.radius)
  claim identical(@seconds, @flight.age_at_radius(drum.radius))

// Every apple flies straight, stays above the ground and lands when it says, unless it's at rest.
pub proof fn falls_to_the_street(apple: Apple, age: F64) {
  claim if apple.seconds is some(landing) {
    flight.comes_down(apple.flight, drum.radius, landing)
      and (if 0.0 <= age <= landing { flight.is_on_its_way(apple.flight, drum.radius, age) })
  } else {
    apple.flight.velocity.length() < 1e-9
  }

  if apple.seconds is some(landing) {
    flight.falls_straight_to_the_ground(apple.flight, drum.radius, landing, age)
  }
}

// `push` is in the town's axes. There's no room to throw in a lane.
pub fn Apple.from_hand(visitor: Visitor, push: Vector, now: F64) -> Apple? {
  place = visitor.place
  if place.is_in_lane() { return none }
  flight = visitor.flight_from_hand(push, now)
  seconds = flight.age_at_radius(drum.radius)
  Apple { flight, street: place.nearest_street(), let_go_at: now, seconds }
}

pub fn Apple.age(self, now: F64) -> F64 { now - @let_go_at }

pub fn Apple.time_in_air(self, now: F64) -> F64 { min(@age(now), @seconds else F64.infinity()) }

pub fn Apple.has_landed(self, now: F64) -> Bool { @time_in_air(now) < @age(now) }

pub fn Apple.glow(self, now: F64) -> F64 { fall.glow(@age(now) - @time_in_air(now)) }

// Once it has landed, it stays where it is in town.
pub fn Apple.position(self, now: F64) -> Vector { @flight.in_town(@time_in_air(now)) }

pub fn Apple.is_news(self, now: F64) -> Bool { @age(now) - (@seconds else 0.0) < fall.afterglow }

pub fn Apple.report(self, now: F64) -> Text {
  seconds = @seconds else return "Your apple hangs right where you left it."
  fall.report(:apple, @flight, seconds, @has_landed(now))
}
