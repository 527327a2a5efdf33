test "a lap with the spin enters each block in turn, and ends where it began" {
  lap = Lap { start: 305_000, walked: 360_000 }
  expect lap.blocks_entered() == [11, 0, 1, 2, 3, 4, 5, 6, 7, 8, 9, 10]
  expect lap.spot() == 305_000
}

test "a lap against the spin can start on a corner" {
  lap = Lap { start: 30_000, direction: :antispinward, walked: 1 }
  expect lap.blocks_entered() == [0]
  whole = Lap { ..lap, walked: 360_000 }
  expect whole.blocks_entered() == [0, 11, 10, 9, 8, 7, 6, 5, 4, 3, 2, 1]
}
