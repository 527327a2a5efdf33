import ./houses

test "each sight is seen from its own site, which is on a green" {
  for oddity in Oddity.all {
    site = oddity.site() else continue
    expect at(site.place()) == oddity
    expect houses.is_green(site.street, site.spot / 30_000)
  }
}

test "a sight isn't seen from too far off, or from another street" {
  expect at(Place { spot: 305_000, depth: 30_000 }) == :swings
  expect at(Place { spot: 304_999, depth: 30_000 }) is none
  expect at(Place { spot: 315_000, depth: 60_000 }) is none
  expect at(Place { spot: 75_000, height: 55_999 }) is none
}

test "every sight is visited from 10 m on either side, and from no farther" {
  for oddity in Oddity.all {
    site = oddity.site() else continue
    for sign in [-1, 1] {
      expect at(Place { ..site.place(), spot: ring.along(site.spot, sign * 10_000) }) == oddity
      expect at(Place { ..site.place(), spot: ring.along(site.spot, sign * 10_001) }) is none
    }
  }
}
