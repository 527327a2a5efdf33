import ./camera { Viewpoint }
import ./drum
import ./place { Destination }
import ./ring
import ./streets
import ./view { View }
import ./visit { Visit }
import ./visitor { Visitor }

test "a throw goes the way of the drag, wherever she stands, and can only be so hard" {
  var visit = Visit { visitor: Visitor(90_000), aim: Aim { drag: Vector { x: -8_000.0 } } }
  visit.view.camera = Camera.on(visit.visitor.place)
  preview = visit.aimed_apple()
  visit.throw_as_aimed()
  expect visit.aim is none and visit.falls.apples.last() == preview

  // Her hand is moving at 23.457 meters a second, up the town's y axis.
  expect (visit.falls.apples[0].fall.flight.velocity - Vector { y: 23.457 - 32.0 }).length() < 0.001
}

// An Apple checks this of itself, and would panic. So these look for a throw that it would refuse.
test "the hardest throw meets the flight proofs' conditions, from every spot on a street" {
  for spot in 0..360_000 {
    var visit = Visit { visitor: Visitor(ring.Spot(spot)), aim: Aim { drag: Vector { x: 1e6 } } }
    visit.view.camera = Camera.on(visit.visitor.place)
    visit.visitor.stroll(:spinward)
    apple = visit.aimed_apple() else panic("she isn't in a lane")
    expect apple.fall.flight.starts_above(drum.radius)
  }
}

test "any throw meets the flight proofs' conditions, anywhere on her way to a hub" (
  street: streets.Street,
  steps: u8,
  reach: place.Reach,
  drag: (i32, i32),
  viewpoint: Viewpoint,
) {
  foot = streets.spoke_foot(street)
  var visit = Visit { visitor: Visitor(foot), view: View { viewpoint } }
  visit.head_for(Destination { street, spot: foot, height: place.hub_height })
  for _ in 0..steps { _ = visit.visitor.step(reach) }
  visit.advance(0.1)
  visit.aim = Aim { drag: Vector { x: F64(drag.0), y: F64(drag.1) } }
  visit.throw_as_aimed()
  expect visit.falls.apples.size == if visit.visitor.place.is_in_lane() { 0 } else { 1 }
  expect visit.falls.apples.all(apple => apple.fall.flight.starts_above(drum.radius))
}
