// One of the visitor's jumps. Her hands are what flies, and all of it is settled as she takes off.
import ./drum
import ./fall { Fall }
import ./flight { Flight }
import ./place { Place, hub_height }
import ./ring { Spot }
import ./vector { Vector }

// In meters a second.
const street_push = 12.0
const hub_push = 8.0

// A jump of more than this many seconds is refused.
const longest_jump = 30.0

// She lands when her hands are this far from the axis. That's where they start from a street, so
// there's a nanometer to spare for rounding.
const landing_radius = drum.meters(hub_height) + 1e-9

// `mark` is where she comes down.
pub type Jump { pub readonly from: Place, pub readonly fall: Fall, pub readonly mark: Spot }
  // As with an apple, this is checked for each jump as it's made.
  where fall.flight.starts_inside(landing_radius)
  claim identical(@fall.seconds, @fall.flight.age_at_radius(landing_radius))
  // Unlike an apple, she always lands.
  claim @fall.faller == :visitor and @fall.seconds is not none
  claim not @from.is_in_lane()

// She flies straight at a steady speed, and is never below her standing height until she's back at
// it.
pub proof fn flies_straight_to_the_street(jump: Jump, age: F64) {
  spec line = jump.fall.flight
  claim 56.0 <= landing_radius <= 56.000001
  claim (line.outside(jump.seconds()).length() - landing_radius).abs() <= 0.001
  claim if 0.0 <= age <= jump.seconds() { flight.is_on_its_way(line, landing_radius, age) }

  flight.lands_on_the_ground(line, landing_radius)
  if 0.0 <= age <= jump.seconds() {
    flight.whole_fall_is_covered(line, landing_radius, jump.seconds(), age)
    flight.stays_on_its_line(line, age)
    flight.stays_above_the_ground(line, landing_radius, jump.seconds(), age)
  }
}

// `speeds` are her own, with the spin and upward, in millimeters a second. There's no room to jump
// in a lane.
pub fn Jump.off(from: Place, speeds: (Int, Int), now: F64) -> Jump? {
  if from.is_in_lane() { return none }
  push = if from.is_at_hub() {
    Vector { y: -hub_push }
  } else if from.is_in_lift() {
    Vector { y: drum.meters(speeds.1) }
  } else {
    Vector { x: drum.meters(speeds.0), y: street_push }
  }

  flight = Flight.thrown(from.hands(), push: push.turned(drum.angle_of(from.spot)))
  seconds = flight.age_at_radius(landing_radius) else panic("a jump is never at rest")
  fall = Fall { faller: :visitor, flight, street: from.nearest_street(), began_at: now, seconds }
  Jump { from, fall, mark: drum.spot_below(flight.in_town(seconds)) }
}

// How long she's in the air.
pub fn Jump.seconds(self) -> F64 { @fall.seconds else panic("a jump always lands") }

pub fn Jump.is_too_long(self) -> Bool { @seconds() > longest_jump }

pub fn Jump.refusal(self) -> Text {
  "You’d drift for {@seconds().to_fixed(0)} s. Jump from lower down, or from the hub."
}

pub fn Jump.landing(self) -> Place { Place { spot: @mark, depth: @from.depth } }

// It's from a lift, and lands near the far half's foot.
pub fn Jump.is_short_cut(self) -> Bool {
  // A degree is 1,000 mm of street, and the far side is at 180.
  claim result
    == (0 < @from.height < 56_000
      and ((@mark - @from.spot).floor_mod(360_000) - 180_000).abs() <= 45_000)

  @from.is_in_lift() and not @from.is_at_hub() and ring.is_on_far_side(@mark, @from.spot)
}

// No one spot is below the axis, so there she's still over her own half's foot.
pub fn Jump.spot_below(self, now: F64) -> Spot {
  hands = @fall.position(now)
  if hands.length() == 0.0 { @from.spot } else { drum.spot_below(hands) }
}
