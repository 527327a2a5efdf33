// The houses. They come from a fixed seed, so the town is the same on every visit.
import math { pi }
import random
import ./place { Destination, Place }
import ./ring { Block, Spot, block_count }
import ./streets { Street, street_count }

// In meters. A house's front is set back from the middle of its road.
const setback = 6.5
pub const house_depth = 7.0
pub const storey_height = 2.7

pub table Roof | rise: F64 {
  gable        | 3.0
  stepped      | 3.3
  mansard      | 2.2
  dome         | 2.8
}

// `look` picks its colors, its name and what's said at its door.
pub data House {
  street: Street,
  door: Spot,
  number: Int,
  width: F64,
  storeys: Int,
  roof: Roof,
  look: Int,
}

// The houses of each street, in order.
pub const houses: List<List<House>> = List.filled_by(street_count, street => build_street(street))

// The inn where the visitor is staying.
pub const inn = houses[0][1]

// These blocks are left open, as greens for the town's sights.
pub table is_green(street: Street, block: Block) -> Bool {
  0 | 1 or 11 => true
  1 | 1 or 10 => true
  2 | 6       => true
  3 | 0 or 6  => true
  4 | 1       => true
  _ | _       => false
}

fn build_street(street: Street) -> List<House> {
  var dice = random.new(street + 11), built = List<House>()
  for block in 0..block_count {
    for plot in 0..3 {
      door = ring.middle_of(block) + (plot - 1) * 8_400
      if is_green(street, block) or streets.is_spoke(street, door) { continue }
      built.push(House {
        street,
        door,
        number: block * 3 + plot + 1,
        width: 5.6 + 1.4 * dice.float(),
        storeys: [1, 1, 2, 2, 2, 3][dice.below(6)],
        roof: [Roof.gable, :gable, :gable, :stepped, :mansard, :mansard, :dome][dice.below(7)],
        look: street * 37 + block * 3 + plot,
      })
    }
  }

  built
}

pub fn House.wall_height(self) -> F64 { F64(@storeys) * storey_height + 0.6 }
pub fn House.height(self) -> F64 { @wall_height() + @roof.rise }
pub fn House.doorstep(self) -> Destination { Destination { street: @street, spot: @door } }
pub fn House.address(self) -> Text { "{@number} {streets.street_name(@street)}" }

// How many meters along the axis the fronts of a street's houses are. Painting and pointing both go
// by this, so that a click lands on the house that's painted there.
pub fn front_depth(street: Street) -> F64 { streets.road_depth(street) + setback }

// A convex part of a house's front, clockwise, in meters from the foot of its door. Painting and
// pointing both go by these.
pub type Outline = List<(F64, F64)>

pub fn House.walls(self) -> Outline { rectangle(@width, 0.0, @wall_height()) }

pub fn House.roof_line(self) -> Outline {
  (half, eaves, rise) = (@width / 2.0 + 0.35, @wall_height(), @roof.rise)
  line: Outline = match @roof {
    :gable | :stepped => [(-half, 0.0), (0.0, min(rise, 2.9)), (half, 0.0)]
    :mansard => [(-half, 0.0), (-half * 0.62, rise), (half * 0.62, rise), (half, 0.0)]
    :dome => List.filled_by(7, i => {
      angle = pi * F64(i) / 6.0
      (-half * angle.cos(), rise * angle.sin())
    })
  }

  line.map(((x, y)) => (x, y + eaves))
}

// A stepped gable is a flat wall in front of the roof.
pub fn House.gable_steps(self) -> List<Outline> {
  if @roof != :stepped { return [] }
  eaves = @wall_height()
  List.filled_by(3, step => {
    rectangle(@width * (1.0 - 0.34 * F64(step)), eaves - 0.1, eaves + 0.1 + 1.1 * F64(step + 1))
  })
}

fn rectangle(width: F64, bottom: F64, top: F64) -> Outline {
  half = width / 2.0
  [(-half, bottom), (-half, top), (half, top), (half, bottom)]
}

pub fn House.is_overhead(self, from: Spot) -> Bool {
  // A degree is 1,000 mm of street, and the far side is at 180.
  claim result == (((@door - from).floor_mod(360_000) - 180_000).abs() <= 45_000)

  ring.is_on_far_side(@door, from)
}

pub fn nearest(street: Street, spot: Spot) -> House {
  houses[street].min_by(house => ring.distance(spot, house.door))
    else panic("every street has houses")
}

// The house whose door she's standing at, give or take a pace or two.
pub fn at(place: Place) -> House? {
  house = nearest(place.nearest_street(), place.spot)
  if place.is_on_street() and ring.distance(place.spot, house.door) <= 2_000 { house } else { none }
}
