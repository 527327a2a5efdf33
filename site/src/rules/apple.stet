// An apple that the visitor has dropped or thrown.
import ./drum
import ./fall { Fall }
import ./flight
import ./vector { Vector }
import ./visitor { Visitor }

pub type Apple { pub readonly fall: Fall }
  // Her hand is found by sines and cosines, which the prover can't follow, so this is checked for
  // each apple as it's made.
  where fall.flight.starts_above(drum.radius)
  claim identical(@fall.seconds, @fall.flight.age_at_radius(drum.radius))

// Every apple flies straight, stays above the ground and lands when it says, unless it's at rest.
pub proof fn falls_to_the_street(apple: Apple, age: F64) {
  spec line = apple.fall.flight
  claim if apple.fall.seconds is some(landing) {
    flight.comes_down(line, drum.radius, landing)
      and (if 0.0 <= age <= landing { flight.is_on_its_way(line, drum.radius, age) })
  } else {
    line.velocity.length() < 1e-9
  }

  if apple.fall.seconds is some(landing) {
    flight.falls_straight_to_the_ground(line, drum.radius, landing, age)
  }
}

// `push` is in the town's axes. There's no room to throw in a lane.
pub fn Apple.from_hand(visitor: Visitor, push: Vector, now: F64) -> Apple? {
  if visitor.place.is_in_lane() { return none }
  flight = visitor.flight_from_hand(push, now)
  (street, seconds) = (visitor.place.nearest_street(), flight.age_at_radius(drum.radius))
  Apple { fall: Fall { faller: :apple, flight, street, began_at: now, seconds } }
}
