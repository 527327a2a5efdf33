// Every street is a ring. Distances along one are whole millimeters, so that no number of steps
// can leave a rounding error at the seam.

pub const lap_length = 360_000
pub const block_count = 12
pub const block_length = 30_000

// A spot is measured in the direction of the spin, from the start of the first block.
pub type Spot = Int where 0 <= it < lap_length
pub type Block = Int where 0 <= it < block_count

// A distance along a street, which is negative if it's against the spin.
pub type Offset = Int where -lap_length <= it <= lap_length

pub table Direction | sign: Offset {
  spinward          | 1
  antispinward      | -1
}

pub fn along(from: Spot, distance: Offset) -> Spot {
  claim (result - from - distance) % lap_length == 0
  claim (result == from) == (distance == 0 or distance.abs() == lap_length)

  (from + distance).floor_mod(lap_length)
}

// The shorter way round from one spot to another.
pub fn offset(from: Spot, to: Spot) -> Offset {
  claim along(from, result) == to
  claim result.abs() <= lap_length / 2

  ahead = (to - from).floor_mod(lap_length)
  if ahead > lap_length / 2 { ahead - lap_length } else { ahead }
}

pub fn distance(from: Spot, to: Spot) -> Offset { offset(from, to).abs() }

pub fn opposite(spot: Spot) -> Spot { along(spot, lap_length / 2) }

// Whether a spot is within 45° of the point that's opposite `from`.
pub fn is_on_far_side(spot: Spot, from: Spot) -> Bool {
  distance(spot, opposite(from)) <= lap_length / 8
}

pub fn block_at(spot: Spot) -> Block {
  claim result * block_length <= spot < (result + 1) * block_length

  spot / block_length
}

pub fn middle_of(block: Block) -> Spot { block * block_length + block_length / 2 }

// It makes no difference how a walk is cut into steps.
pub proof fn steps_add_up(from: Spot, first: Offset, second: Offset) {
  require (first + second).abs() <= lap_length
  claim along(along(from, first), second) == along(from, first + second)
}
