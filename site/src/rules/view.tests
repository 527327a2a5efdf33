import ./drum
import ./lens { Lens }
import ./place
import ./playing { pass, up_the_spoke }
import ./vector { Vector }
import ./visit { Visit }
import ./waterworks { Cascade }

// How far a drop of the falls strays from a straight line across the screen, in pixels.
fn bend_on_screen(edit visit: Visit) -> F64 {
  flight = Cascade.falls.waterfall().middle_stream().flight
  var pixels = List<Vector>()
  for i in 0..=10 {
    pixels.push(Lens(visit.view.camera, 1280.0, 800.0).project(flight.in_town(F64(i) * 0.26), 4.4))
    pass(edit visit, 0.26)
  }

  chord = pixels[10] - pixels[0]
  pixels.map(pixel => (chord.cross(pixel - pixels[0]) / chord.length()).abs()).max() else 0.0
}

test "a falling drop crosses the screen in a straight line from outside, even while she walks" {
  var visit = Visit { view: View { viewpoint: :outside } }
  if each(false, true) { visit.visitor.stroll(:spinward) }
  pass(edit visit, 4.0)
  expect bend_on_screen(edit visit) < 0.01
}

test "from inside, the same drop curves, and she's upright again" {
  var visit = Visit { view: View { viewpoint: :outside } }
  pass(edit visit, 6.0)
  visit.view.viewpoint = :inside
  pass(edit visit, 4.0)
  expect drum.shortest(visit.view.camera.down - drum.angle_of(15_000)).abs() < 1e-6
  expect bend_on_screen(edit visit) > 20.0
}

test "no gesture zooms past the limits" (factors: List<F64>) {
  var visit = Visit {}
  for factor in factors {
    visit.view.zoom_by(factor)
    visit.advance(0.25)
    expect -0.5 <= visit.view.camera.zoom <= 1.0
  }
}

test "at the hub she can come closer at once, even if she looked up on the way" {
  var visit = up_the_spoke(place.hub_height, 1.0)
  visit.view.zoom_by(1.3)
  pass(edit visit, 4.0)
  expect visit.view.camera.zoom.is_near(0.738, 0.001)
}

type Notch = Int where -4 <= it <= 4
type Notches = List<Notch> where it.size <= 6

// Her zoom may be left over from anywhere, as -1.5 is from a close-up at the hub.
test "at any height, each zoom moves the picture by its own amount, as far as the limits" (
  height: place.Height,
  notches: Notches,
) {
  var visit = up_the_spoke(height, each(-1.5, 0.0, 1.0))
  for notch in notches {
    wanted = (visit.view.camera.zoom - 0.2 * F64(notch)).clamp(-0.5, 1.0)
    visit.view.zoom_by((0.2 * F64(notch)).exp())
    pass(edit visit, 4.0)
    expect visit.view.camera.zoom.is_near(wanted, 0.001)
  }
}
