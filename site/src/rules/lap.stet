// A lap is a walk along one street that never turns back.
import ./ring { Block, Direction, Spot, block_at, block_count, block_length, lap_length }

pub type Stretch = Int where 0 <= it <= lap_length

pub data Lap { start: Spot, direction: Direction = :spinward, walked: Stretch = 0 }

pub fn Lap.is_complete(self) -> Bool { @walked == lap_length }

pub fn Lap.spot(self) -> Spot {
  // She's back at the same door after a whole lap, and no sooner.
  claim (result == @start) == (@walked == 0 or @is_complete())

  ring.along(@start, @direction.sign * @walked)
}

// The blocks that she has walked into, in order. The one that she set out from comes last.
pub fn Lap.blocks_entered(self) -> List<Block> {
  claim if @walked == 0 { result.is_empty() }
  claim if @is_complete() { result.size == block_count }
  claim if @is_complete() {
    every block in 0..block_count { result.has(block) }
  }

  claim every later in 0..result.size {
    every earlier in 0..later { result[earlier] != result[later] }
  }

  List.filled_by(@corners_passed(), i => @block_after(i + 1))
}

fn Lap.corners_passed(self) -> Int {
  into_block = @start % block_length
  head_start = if @direction == :spinward { into_block } else { block_length - 1 - into_block }
  (head_start + @walked) / block_length
}

fn Lap.block_after(self, corners: Int) -> Block {
  (block_at(@start) + @direction.sign * corners).floor_mod(block_count)
}

// The list is true to where her feet go. It gains a block just when she steps into that block.
pub proof fn blocks_follow_her_feet(before: Lap, after: Lap) {
  require after.start == before.start and after.direction == before.direction
  require after.walked == before.walked + 1

  spec block = block_at(after.spot())
  claim if block == block_at(before.spot()) {
    after.blocks_entered() == before.blocks_entered()
  } else {
    after.blocks_entered() == before.blocks_entered() + [block]
  }
}
