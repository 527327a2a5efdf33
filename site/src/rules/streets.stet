// The town's plan. Its streets are rings, one behind another. Lanes join them at every corner, and
// each street has a spoke that runs from one side of it, through the axis, to the other.
import ./drum
import ./ring { Block, Spot, block_length, lap_length }

pub const street_count = 5

// In millimeters along the axis.
pub const street_spacing = 30_000

pub type Street = Int where 0 <= it < street_count

// The same in meters, which is what painting and pointing go by.
pub const meters_between_streets = drum.meters(street_spacing)

// How many meters along the axis the middle of a street's road is.
pub fn road_depth(street: Street) -> F64 { drum.meters(street * street_spacing) }

pub table street_name(street: Street) -> Str {
  0    => "Fountain Street"
  1    => "Orchard Row"
  2    => "Spiral Parade"
  3    => "Lantern Walk"
  else => "Meadow End"
}

const block_names: List<Text> = [
  "Bakers", "Coopers", "Dyers", "Farriers", "Glaziers", "Hatters",
  "Joiners", "Masons", "Potters", "Ropers", "Tailors", "Weavers",
]

pub fn block_name(block: Block) -> Text { "{block_names[block]}’ Block" }

// A spoke stands this many meters behind the middle of its road.
const spoke_setback = 0.5

pub fn spoke_depth(street: Street) -> F64 { road_depth(street) + spoke_setback }

// One foot of the street's spoke. The other is opposite it.
pub table spoke_foot(street: Street) -> Spot {
  0    => 75_000
  1    => 105_000
  2    => 45_000
  3    => 135_000
  else => 165_000
}

pub fn is_spoke(street: Street, spot: Spot) -> Bool {
  spot % (lap_length / 2) == spoke_foot(street)
}

pub fn nearest_spoke(street: Street, spot: Spot) -> Spot {
  claim is_spoke(street, result)
  claim ring.distance(spot, result) <= lap_length / 4

  foot = spoke_foot(street)
  if ring.distance(spot, foot) <= lap_length / 4 { foot } else { ring.opposite(foot) }
}

pub fn is_lane(spot: Spot) -> Bool { spot % block_length == 0 }

// The lane at one end of her block that makes for the shorter walk from `from` to `to`.
pub fn lane_between(from: Spot, to: Spot) -> Spot {
  claim is_lane(result)

  if is_lane(from) { return from }
  behind = ring.block_at(from) * block_length
  ahead = ring.along(behind, block_length)
  if walk_by(behind, from, to) <= walk_by(ahead, from, to) { behind } else { ahead }
}

pub fn walk_by(lane: Spot, from: Spot, to: Spot) -> Int {
  ring.distance(from, lane) + ring.distance(lane, to)
}
