import ./place { Place }
import ./ring { Spot }

type Tenths = Int where -5 <= it <= 10

fn lens_on(spot: Spot, zoom: Tenths, width: F64 = 1280.0, height: F64 = 800.0) -> Lens {
  Lens(Camera { ..Camera.on(Place { spot }), zoom: F64(zoom) / 10.0 }, width, height)
}

test "the visitor is upright and on the screen, at any zoom" (spot: Spot, zoom: Tenths) {
  (width, height) = each((1280.0, 800.0), (390.0, 800.0), (800.0, 390.0))
  lens = lens_on(spot, zoom, width: width, height: height)
  feet = lens.project(drum.point_above(spot, 0.0), 0.0)
  head = lens.project(drum.point_above(spot, 2.0), 0.0)
  expect feet.x.is_near(width / 2.0, 1e-6) and head.x.is_near(width / 2.0, 1e-6)
  expect 0.0 < head.y < feet.y < height - dock_height(width, height)
}

test "a pixel leads back to its point" (spot: Spot, other: Spot, zoom: Tenths) {
  lens = lens_on(spot, zoom)
  point = drum.point_above(other, 7.0)
  expect (lens.point_under(lens.project(point, 60.0), 60.0) - point).length() < 1e-9
}

test "spinward is to the right, and the far side of the street is overhead" {
  lens = lens_on(0, 10)
  expect lens.project(drum.point_above(10_000, 0.0), 0.0).x > 640.0
  expect 0.0 < lens.project(drum.point_above(180_000, 0.0), 0.0).y < 60.0
}
