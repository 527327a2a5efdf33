import ./camera { Camera }
import ./place { Place }

fn lens_at(place: Place, zoom: F64) -> Lens {
  Lens(Camera { ..Camera.on(place), depth: drum.meters(place.depth), zoom }, 1280.0, 800.0)
}

test "every house on her street is picked by its door" (street: Street, spot: Spot) {
  lens = lens_at(Place { spot, depth: street * 30_000 }, 1.0)
  for house in houses.houses[street] {
    door = lens.project(drum.point_above(house.door, 1.0), F64(street) * 30.0 + 6.5)
    expect target_at(lens, door) == :house(house)
  }
}

test "a house overhead, three streets along, is picked from the first screen" {
  lens = lens_at(Place { spot: 15_000 }, 0.0)
  house = houses.nearest(3, 165_000)
  window = lens.project(drum.point_above(house.door, 2.0), 96.5)
  expect lens.shows(window, 0.0) and target_at(lens, window) == :house(house)
}

test "the road, a lane, a spoke and the tower each lead to themselves" {
  lens = lens_at(Place { spot: 15_000 }, 0.0)
  road = lens.project(drum.point_above(22_000, 0.0), 0.0)
  expect target_at(lens, road) == :place(Destination { street: 0, spot: 22_000 })
  lane = lens.project(drum.point_above(60_000, 0.0), 25.0)
  expect target_at(lens, lane) == :place(Destination { street: 1, spot: 60_000 })
  spoke = lens.project(drum.point_above(75_000, 20.0), 0.0)
  expect target_at(lens, spoke) == :place(Destination { street: 0, spot: 75_000, height: 56_000 })
  tower = lens.project(drum.point_above(354_000, 15.0), 4.4)
  expect target_at(lens, tower) == :place(Destination { street: 0, spot: 354_000 })
}

test "the far window leads to the last street, and the stars to her own" {
  lens = lens_at(Place { spot: 0, depth: 30_000 }, 1.0)
  expect ground_at(lens, lens.center).street == 4
  expect ground_at(lens, Vector { x: 1279.0, y: lens.center.y })
    == Destination { street: 1, spot: 90_000 }
}

// On the first screen, a yellow house on Orchard Row shows on both sides of the inn's gable, and
// these pixels are its upstairs windows.
test "a house that shows beside a nearer one's roof can be picked" {
  lens = lens_at(Place { spot: 15_000 }, 0.0)
  pixel = Vector { x: each(621.0, 659.0), y: 479.0 }
  expect target_at(lens, pixel) == :house(houses.nearest(1, 15_000))
}

// The rails are painted 0.7 m either side of the middle, and half a meter behind the road.
test "a click on either rail of her spoke leads to the hub, wherever she stands" (spot: Spot) {
  lens = lens_at(Place { spot }, each(0.0, 1.0))
  for foot in [75_000, 255_000] {
    for rail in [-0.8, 0.8] {
      for height in [2.0, 20.0, 50.0] {
        point = Vector { x: rail, y: height - drum.radius }.turned(drum.angle_of(foot))
        pixel = lens.project(point, 0.5)
        if not lens.shows(pixel, 0.0) { continue }
        expect target_at(lens, pixel) is :place(Destination { street: 0, height: 56_000, .. })
      }
    }
  }
}
