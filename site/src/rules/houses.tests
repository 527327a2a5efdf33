test "no house stands in a lane or on its neighbor" {
  for row in houses {
    for i, house in row {
      half = house.width / 2.0
      into_block = F64(house.door % 30_000) / 1000.0
      expect into_block - half > 2.0 and into_block + half < 28.0
      next = row[(i + 1) % row.size]
      expect F64(ring.distance(house.door, next.door)) / 1000.0 > half + next.width / 2.0
    }
  }
}

test "there's a house overhead wherever she stands" (street: Street, spot: Spot) {
  expect nearest(street, ring.opposite(spot)).is_overhead(spot)
  expect not nearest(street, spot).is_overhead(spot)
}

expect inn.door == 15_000 and inn.address() == "2 Fountain Street"

test "no spoke stands in front of a sight" (street: Street) {
  foot = streets.spoke_foot(street)
  expect not is_green(street, foot / 30_000) and not is_green(street, ring.opposite(foot) / 30_000)
}
