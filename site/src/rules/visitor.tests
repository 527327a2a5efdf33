import ./streets

// Steps until she rests, and returns how many laps she finished.
fn finish(edit visitor: Visitor, reach: Reach = 777) -> Int {
  var laps = 0
  while visitor.errand != :resting {
    if visitor.step(reach) { laps += 1 }
  }

  laps
}

type Stride = Int where 100 <= it <= 10_000

test "a lap passes each block once and ends at its door, at any stride" (
  door: Spot,
  stride: Stride,
) {
  var visitor = Visitor(door), entered = List<Int>()
  visitor.start_lap()
  while visitor.errand != :resting {
    before = visitor.place.spot / 30_000
    _ = visitor.step(stride)
    if visitor.place.spot / 30_000 != before { entered.push(visitor.place.spot / 30_000) }
  }

  expect visitor.place == Place { spot: door }
  expect entered.sorted() == [0, 1, 2, 3, 4, 5, 6, 7, 8, 9, 10, 11]
  expect visitor.lap.blocks_entered() == entered
}

test "a stroll counts as a lap even with a rest, but not if she turns back" {
  var visitor = Visitor(15_000)
  visitor.stroll(:spinward)
  for _ in 0..20 { expect not visitor.step(10_000) }
  visitor.stroll(:antispinward)
  for _ in 0..20 { expect not visitor.step(10_000) }
  visitor.stop()
  expect not visitor.step(10_000)
  visitor.stroll(:antispinward)
  for _ in 0..15 { expect not visitor.step(10_000) }
  expect visitor.step(10_000) and visitor.place.spot == 215_000
  expect not visitor.step(10_000) and visitor.lap.walked == 10_000
}

test "crossing by the hub isn't half a lap" {
  var visitor = Visitor(75_000)
  visitor.head_for(Destination { street: 0, spot: 75_000, height: hub_height })
  expect finish(edit visitor) == 0
  visitor.head_for(Destination { street: 0, spot: 255_000 })
  expect finish(edit visitor) == 0
  expect visitor.lap.walked == 0 and visitor.place == Place { spot: 255_000 }
}

test "told to stop in a lane, she walks out of it" {
  var visitor = Visitor(30_000)
  visitor.head_for(Destination { street: 4, spot: 0 })
  for _ in 0..5 { _ = visitor.step(10_000) }
  visitor.stop()
  _ = finish(edit visitor)
  expect visitor.place == Place { spot: 30_000, depth: 60_000 }
}

// By hand, these are (32 / 24)², (16 / 24)² and half.
test "she's heavier walking with the spin, and lighter against it or up a spoke" {
  var visitor = Visitor(75_000)
  visitor.stroll(:spinward)
  expect visitor.weight() == 178
  visitor.stroll(:antispinward)
  expect visitor.weight() == 44
  visitor.head_for(Destination { street: 0, spot: 75_000, height: 28_000 })
  _ = finish(edit visitor)
  expect visitor.weight() == 50
}

test "the meters from two streets don't add up to a lap" {
  direction = each(Direction.all)
  var visitor = Visitor(0)
  visitor.stroll(direction)
  for _ in 0..18 { expect not visitor.step(10_000) }
  visitor.head_for(Destination { street: 1, spot: 180_000 })
  expect finish(edit visitor) == 0
  expect visitor.lap.blocks_entered().is_empty()
  visitor.stroll(direction)
  for _ in 0..35 { expect not visitor.step(10_000) }
  expect visitor.step(10_000) and visitor.place == Place { spot: 180_000, depth: 30_000 }
}

type Deed = stroll(Direction) | visit(street: streets.Street, block: ring.Block) | ride | lap | stop
type Outing = List<(Deed, u8)> where it.size <= 12

// This keeps its own list of her footprints, and doesn't look at her Lap.
test "whenever a lap is announced, her last 360 m went once through every block of one street" (
  outing: Outing,
  door: Spot,
) {
  var visitor = Visitor(door), footprints: List<Place> = [Place { spot: door }]
  for (deed, steps) in outing {
    match deed {
      :stroll(direction) => visitor.stroll(direction)
      :visit(street, block) => visitor.head_for(Destination { street, spot: block * 30_000 })
      :ride => visitor.head_for(visitor.place.hub())
      :lap => visitor.start_lap()
      :stop => visitor.stop()
    }

    for _ in 0..steps % 64 {
      is_announced = visitor.step(9_000)
      footprints.push(visitor.place)
      if is_announced { expect ends_with_a_lap(footprints) }
    }
  }
}

fn ends_with_a_lap(footprints: [Place]) -> Bool {
  door = footprints[footprints.size - 1]
  var walked = 0, blocks = List<Int>()
  for i in reverse 1..footprints.size {
    (from, to) = (footprints[i - 1], footprints[i])
    if from.depth != door.depth or from.height > 0 { return false }
    walked += ring.distance(from.spot, to.spot)
    if from.spot / 30_000 != to.spot / 30_000 { blocks.push(to.spot / 30_000) }
    if walked >= 360_000 {
      return from == door and blocks.sorted() == [0, 1, 2, 3, 4, 5, 6, 7, 8, 9, 10, 11]
    }
  }

  false
}
