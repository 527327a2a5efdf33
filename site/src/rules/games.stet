// Two things on Lantern Walk that are in free fall: a ball in a game of catch, and a paper moon.
import ./drum
import ./flight { Flight }
import ./place { hand_height }
import ./ring { Spot }
import ./streets { Street }
import ./vector { Vector }

pub const games_street: Street = 3
pub const players: List<Spot> = [7_000, 23_000]

// Each throw takes this long, whichever way it goes.
pub const throw_seconds = 2.2

pub const throws: List<Flight> = [throw(players[0], players[1]), throw(players[1], players[0])]

// The proofs in flight.stet cover both throws, and each is caught before it would land.
claim every flight in throws {
  flight.starts_above(drum.radius)
    and flight.age_at_radius(drum.radius) is some(landing)
    and throw_seconds < landing
}

pub const moon_height = 9.0

fn throw(from: Spot, to: Spot) -> Flight {
  Flight.aimed(
    drum.point_above(from, hand_height),
    drum.point_above(to, hand_height),
    throw_seconds,
  )
}

// The throw that's in the air, and its age.
pub fn ball_at(seconds: F64) -> (Flight, F64) {
  turn = if seconds.floor_mod(2.0 * throw_seconds) < throw_seconds { 0 } else { 1 }
  (throws[turn], seconds.floor_mod(throw_seconds))
}

// The moon is at rest among the stars. This is its flight from this time on.
pub fn moon_from(seconds: F64) -> Flight {
  claim result.velocity == Vector {}

  Flight { start: drum.point_at(-drum.spin * seconds, moon_height), velocity: Vector {} }
}

pub fn peak_height(flight: Flight) -> F64 { drum.height_of(flight.outside(throw_seconds / 2.0)) }
