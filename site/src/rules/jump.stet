// One of the visitor's jumps. Her hands are what flies, and all of it is settled as she takes off.
import ./drum
import ./fall
import ./flight { Flight }
import ./place { Place, hub_height }
import ./ring { Spot }
import ./vector { Vector }

// In meters a second.
const street_push = 12.0
const hub_push = 8.0

// A jump of more than this many seconds is refused.
const longest_jump = 30.0

// She lands when her hands are this far from the axis. That's where they start from a street, so
// there's a nanometer to spare for rounding.
const landing_radius = drum.meters(hub_height) + 1e-9

pub type Jump {
  pub readonly from: Place,
  pub readonly flight: Flight,
  pub readonly began_at: F64,
  // How long she's in the air, and where she comes down.
  pub readonly seconds: F64,
  pub readonly mark: Spot,
}
  // As with an apple, this is checked for each jump as it's made.
  where flight.starts_inside(landing_radius)
  claim identical(some(@seconds), @flight.age_at_radius(landing_radius))
  claim not @from.is_in_lane()

// She flies straight at a steady speed, and is never below her standing height until she's back at
// it.
pub proof fn flies_straight_to_the_street(jump: Jump, age: F64) {
  claim 56.0 <= landing_radius <= 56.000001
  claim (jump.flight.outside(jump.seconds).length() - landing_radius).abs() <= 0.001
  claim if 0.0 <= age <= jump.seconds { flight.is_on_its_way(jump.flight, landing_radius, age) }

  flight.lands_on_the_ground(jump.flight, landing_radius)
  if 0.0 <= age <= jump.seconds {
    flight.whole_fall_is_covered(jump.flight, landing_radius, jump.seconds, age)
    flight.stays_on_its_line(jump.flight, age)
    flight.stays_above_the_ground(jump.flight, landing_radius, jump.seconds, age)
  }
}

// `speeds` are her own, with the spin and upward, in millimeters a second. There's no room to jump
// in a lane.
pub fn Jump.off(from: Place, speeds: (Int, Int), now: F64) -> Jump? {
  if from.is_in_lane() { return none }
  push = if from.is_at_hub() {
    Vector { y: -hub_push }
  } else if from.is_in_lift() {
    Vector { y: drum.meters(speeds.1) }
  } else {
    Vector { x: drum.meters(speeds.0), y: street_push }
  }

  flight = Flight.thrown(from.hands(), push: push.turned(drum.angle_of(from.spot)))
  seconds = flight.age_at_radius(landing_radius) else panic("a jump is never at rest")
  Jump { from, flight, began_at: now, seconds, mark: drum.spot_below(flight.in_town(seconds)) }
}

pub fn Jump.is_too_long(self) -> Bool { @seconds > longest_jump }

pub fn Jump.refusal(self) -> Text {
  "You’d drift for {@seconds.to_fixed(0)} s. Jump from lower down, or from the hub."
}

pub fn Jump.landing(self) -> Place { Place { spot: @mark, depth: @from.depth } }

// It's from a lift, and lands near the far half's foot.
pub fn Jump.is_short_cut(self) -> Bool {
  // A degree is 1,000 mm of street, and the far side is at 180.
  claim result
    == (0 < @from.height < 56_000
      and ((@mark - @from.spot).floor_mod(360_000) - 180_000).abs() <= 45_000)

  @from.is_in_lift() and not @from.is_at_hub() and ring.is_on_far_side(@mark, @from.spot)
}

pub fn Jump.age(self, now: F64) -> F64 { now - @began_at }

pub fn Jump.time_in_air(self, now: F64) -> F64 { min(@age(now), @seconds) }

pub fn Jump.has_landed(self, now: F64) -> Bool { @age(now) >= @seconds }

// Where her hands are in town.
pub fn Jump.position(self, now: F64) -> Vector { @flight.in_town(@time_in_air(now)) }

// No one spot is below the axis, so there she's still over her own half's foot.
pub fn Jump.spot_below(self, now: F64) -> Spot {
  hands = @position(now)
  if hands.length() == 0.0 { @from.spot } else { drum.spot_below(hands) }
}

pub fn Jump.glow(self, now: F64) -> F64 { fall.glow(@age(now) - @time_in_air(now)) }

pub fn Jump.is_news(self, now: F64) -> Bool { @age(now) - @seconds < fall.afterglow }

pub fn Jump.report(self, now: F64) -> Text {
  fall.report(:visitor, @flight, @seconds, @has_landed(now))
}
