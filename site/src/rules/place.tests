// Every place that she steps on, a meter at a time.
fn route(from: Place, goal: Destination) -> List<Place> {
  var steps = List<Place>(), place = from
  while place != goal.place() {
    place = place.toward(goal, 1_000)
    steps.push(place)
  }

  steps
}

test "she takes the short way, over the seam" {
  steps = route(Place { spot: 1_000 }, Destination { street: 0, spot: 357_500 })
  expect steps.map(place => place.spot) == [0, 359_000, 358_000, 357_500]
}

test "she changes street by the lane that's on her way, even if another is nearer" {
  from = Place { spot: 5_000 }
  goal = Destination { street: 2, spot: 100_000 }
  steps = route(from, goal)
  expect from.distance_to(goal) == 155_000 and steps.size == 155
  expect steps.filter(place => place.is_in_lane()).all(place => place.spot == 30_000)
}

test "she walks to a spoke before she rides it" {
  steps = route(Place { spot: 70_000 }, Destination { street: 0, spot: 75_000, height: hub_height })
  expect steps[4] == Place { spot: 75_000 } and steps.size == 61
}

test "from the hub she comes down on whichever side is nearer her goal" {
  hub = Place { spot: 75_000, height: hub_height }
  expect route(hub, Destination { street: 0, spot: 80_000 }).size == 61
  expect route(hub, Destination { street: 0, spot: 250_000 }).size == 61
}

// Her half has its foot at 75 m. 25 Fountain Street is at 246.6 m, 26 Orchard Row at 255 m and the
// inn at 15 m. The spot at 171 m is a tie.
test "from a lift she takes the shorter way, and her own half on a tie" {
  (height, street, spot, length, is_by_hub) = each(
    (50_000, 0, 246_600, 70_400, true),
    (30_000, 1, 255_000, 142_000, true),
    (50_000, 0, 15_000, 110_000, false),
    (50_000, 0, 171_000, 146_000, false),
    (50_000, 0, 172_000, 145_000, true),
  )
  (from, goal) = (Place { spot: 75_000, height }, Destination { street, spot })
  steps = route(from, goal)
  expect from.distance_to(goal) == length and steps.size == length.ceil_div(1_000)
  expect steps.any(place => place.is_at_hub()) == is_by_hub
}

test "up and down lead to the neighboring streets by the nearest lane, while there are any" {
  expect Place { spot: 16_000 }.way_up() == Destination { street: 1, spot: 30_000 }
  expect Place { spot: 16_000 }.way_down() is none
  expect Place { spot: 14_000, depth: 120_000 }.way_down() == Destination { street: 3, spot: 0 }
  expect Place { spot: 14_000, depth: 120_000 }.way_up() is none
  expect Place { spot: 0, depth: 31_000 }.way_down() == Destination { street: 1, spot: 0 }
}
