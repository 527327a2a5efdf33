// The oddities that the guidebook collects, and where each one is.
import json { Json }
import ./games { games_street }
import ./place { Destination, Place }
import ./ring
import ./swing { swing_spot, swing_street }
import ./waterworks { Cascade }

// She has visited a sight once she's this many millimeters from where it's best seen.
const viewing_distance = 10_000

pub table Oddity | title: Str {
  fountain       | "The Leaning Fountain"
  falls          | "Slantwise Falls"
  windfalls      | "Newton’s Mistake"
  swings         | "The Figure-Eight Swings"
  spiral         | "The Long Way Down"
  ball_game      | "The Unfair Game of Catch"
  moon           | "The Paper Moon"
  boomerang      | "The Boomerang"
  hub            | "The Still Center"
  house_overhead | "The House Overhead"
  lap            | "The Same Door"
  straight_line  | "The Straight Truth"
  faithful_apple | "The Faithful Apple"
  short_cut      | "The Short Cut"
}

pub Oddity is Json

// Where to stand to see it. The last few aren't places, but things to do.
pub fn Oddity.site(self) -> Destination? {
  match self {
    :fountain => between_spout_and_basin(:fountain)
    :falls => between_spout_and_basin(:falls)
    :windfalls => between_spout_and_basin(:windfalls)
    :boomerang => beside_basin(:boomerang)
    :spiral => beside_basin(:spiral)
    :swings => Destination { street: swing_street, spot: swing_spot }
    :ball_game => Destination { street: games_street, spot: ring.middle_of(0) }
    :moon => Destination { street: games_street, spot: ring.middle_of(6) }
    :hub | :house_overhead | :lap | :straight_line | :faithful_apple | :short_cut => none
  }
}

// From halfway back along the drift, both ends of the fall are in view.
fn between_spout_and_basin(cascade: Cascade) -> Destination {
  waterfall = cascade.waterfall()
  drift_in_millimeters = waterfall.drift() * 1000.0
  halfway = (drift_in_millimeters / 2.0).to_int_clamped(-ring.lap_length, ring.lap_length)
  Destination { street: cascade.street, spot: ring.along(waterfall.basin.middle(), -halfway) }
}

fn beside_basin(cascade: Cascade) -> Destination {
  Destination { street: cascade.street, spot: ring.along(cascade.waterfall().basin.start, -2_000) }
}

// The oddity that she's standing at.
pub fn at(place: Place) -> Oddity? {
  if place.is_at_hub() { return :hub }
  if not place.is_on_street() { return none }
  Oddity.all.first_where(oddity => {
    oddity.site() is some(site) and place.distance_to(site) <= viewing_distance
  })
}
