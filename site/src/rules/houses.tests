test "no house stands in a lane or on its neighbor" {
  for row in houses {
    for i, house in row {
      half = house.width / 2.0
      into_block = F64(house.door % 30_000) / 1000.0
      expect into_block - half > 2.0 and into_block + half < 28.0
      next = row[(i + 1) % row.size]
      expect F64(ring.distance(house.door, next.door)) / 1000.0 > half + next.width / 2.0
    }
  }
}

test "there's a house overhead wherever she stands" (street: Street, spot: Spot) {
  expect nearest(street, ring.opposite(spot)).is_overhead(spot)
  expect not nearest(street, spot).is_overhead(spot)
}

expect inn.door == 15_000 and inn.address() == "2 Fountain Street"

test "no spoke stands in front of a sight" (street: Street) {
  foot = streets.spoke_foot(street)
  expect not is_green(street, foot / 30_000) and not is_green(street, ring.opposite(foot) / 30_000)
}

// A degree is a meter of street, so 45° from the far side is 135 m away, either way round.
test "a house is overhead up to 45° from the far side, and not a millimeter more" (street: Street) {
  for house in houses[street] {
    for sign in [-1, 1] {
      expect house.is_overhead(ring.along(house.door, sign * 135_000))
      expect not house.is_overhead(ring.along(house.door, sign * 134_999))
    }
  }
}

test "she's at a house within 2 m of its door, and only on its street" {
  expect at(Place { spot: 13_000 }) == inn and at(Place { spot: 17_000 }) == inn
  expect at(Place { spot: 12_999 }) is none and at(Place { spot: 17_001 }) is none
  expect at(Place { spot: 15_000, depth: 30_000 })?.street == 1
}
