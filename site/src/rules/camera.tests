import ./lens { Lens }
import ./place { Destination, Height }
import ./view { View }
import ./visit { Visit }

const frame = 1.0 / 60.0

// Each has a width, a height, and the height that the toolbar covers.
const screens = [(1280.0, 800.0, 66.0), (667.0, 375.0, 62.0), (390.0, 800.0, 110.0)]

// She's this high, at rest or about to move either way, and the camera has settled.
fn about_to_jump(height: Height, way: Int, zoom: F64, viewpoint: Viewpoint) -> Visit {
  var visit = Visit { visitor: Visitor(75_000), view: View { zoom, viewpoint } }
  visit.head_for(Destination { street: 0, spot: 75_000, height })
  for _ in 0..48 { visit.advance(0.25) }
  if way != 0 and height == 0 {
    visit.visitor.stroll(if way > 0 { :spinward } else { :antispinward })
  } else if way != 0 {
    visit.head_for(Destination {
      street: 0,
      spot: 75_000,
      height: if way > 0 { hub_height } else { 0 },
    })
  }

  visit
}

// Every frame, from just before she jumps until a second after she lands.
fn film(take start: Visit, switch_at: Int = -1) -> List<Visit> {
  var visit = start
  var frames: List<Visit> = [visit, visit]
  visit.jump()
  while visit.falls.last_jump is some(jump) and not jump.fall.has_landed(visit.seconds - 1.0) {
    if frames.size == switch_at {
      visit.view.viewpoint = if visit.view.viewpoint == :inside { :outside } else { :inside }
    }

    visit.advance(frame)
    frames.push(visit)
  }

  frames
}

fn expect_on_screen(frames: [Visit]) {
  for visit in frames {
    for (width, height, toolbar) in screens {
      pixel =
        Lens(visit.view.camera, width, height).project(visit.visitor.hands(visit.seconds), 0.0)
      expect 0.0 < pixel.x < width and 0.0 < pixel.y < height - toolbar
    }
  }
}

// No frame turns the picture by 4°, or by 1° more than the last did, or zooms it by 1%.
fn expect_smooth(frames: [Visit]) {
  for i in 2..frames.size {
    (earlier, before, now) =
      (frames[i - 2].view.camera, frames[i - 1].view.camera, frames[i].view.camera)
    (turn, last_turn) = (now.down - before.down, before.down - earlier.down)
    expect turn.abs() < 0.07 and (turn - last_turn).abs() < 0.017
    expect (now.zoom - before.zoom).abs() < 0.01
    expect (Lens(now, 1280.0, 800.0).focus - Lens(before, 1280.0, 800.0).focus).length() < 0.5
  }
}

// A zoom of -1.5 is the closest view, even at the hub.
test "the camera keeps her on the screen and moves smoothly, even as she skims the axis" {
  height = Height(each(0, 1, 30_000, 44_000, 51_557, 55_000, 55_999, 56_000))
  frames = film(about_to_jump(height, each(0, 1, -1), each(-1.5, 0.0, 1.0), each(Viewpoint.all)))
  expect_on_screen(frames)
  expect_smooth(frames)
}

test "the camera keeps her on the screen and moves smoothly, in a jump from any height" (
  height: Height,
) {
  frames = film(about_to_jump(height, each(0, 1, -1), each(-1.5, 0.0), :inside))
  expect_on_screen(frames)
  expect_smooth(frames)
}

test "she stays on the screen if the view is switched in the air" (
  height: Height,
  when: u8,
  viewpoint: Viewpoint,
) {
  expect_on_screen(
    film(about_to_jump(height, each(0, 1, -1), each(-1.5, 0.0), viewpoint), switch_at: when)
  )
}

test "from outside she crosses the screen in a straight line, at a steady speed" (height: Height) {
  frames = film(about_to_jump(height, each(0, 1, -1), 0.0, :outside))
  pixels = frames.filter(visit => visit.visitor.is_in_air()).map(visit => {
    Lens(visit.view.camera, 1280.0, 800.0).project(visit.visitor.hands(visit.seconds), 0.0)
  })

  for i in 2..pixels.size {
    expect (pixels[i] - pixels[0] - (pixels[1] - pixels[0]) * F64(i)).length() < 0.01
  }
}

// Both ends of the town, each side of the drum, a spoke and the hub.
const stops = [
  Destination { street: 0, spot: 15_000 },
  Destination { street: 0, spot: 195_000 },
  Destination { street: 4, spot: 105_000 },
  Destination { street: 0, spot: 255_000, height: 1 },
  Destination { street: 4, spot: 165_000, height: 30_000 },
  Destination { street: 0, spot: 75_000, height: hub_height },
]

// She has come to rest at `from`, with the camera settled, and has just set off for `to`.
fn about_to_skip(from: Destination, to: Destination, zoom: F64, viewpoint: Viewpoint) -> Visit {
  var visit = Visit { view: View { zoom, viewpoint } }
  visit.head_for(from)
  for _ in 0..200 { visit.advance(0.25) }
  visit.head_for(to)
  visit
}

fn expect_in_her_slice(visit: Visit) {
  expect visit.view.camera.depth == drum.meters(visit.visitor.place.depth)
  for (width, height, toolbar) in screens {
    pixel = Lens(visit.view.camera, width, height)
      .project(visit.visitor.hands(visit.seconds), visit.view.camera.depth)
    expect 0.0 < pixel.x < width and 0.0 < pixel.y < height - toolbar
  }
}

test "she's on the screen from the moment of a skip, in the view and the zoom that were chosen" {
  (zoom, viewpoint) = (each(-1.5, 0.0, 1.0), each(Viewpoint.all))
  for from in stops {
    for to in stops {
      var visit = about_to_skip(from, to, zoom, viewpoint)
      var walker = copy visit
      visit.skip()
      for _ in 0..180 {
        expect_in_her_slice(visit)
        visit.advance(frame)
      }

      for _ in 0..200 { walker.advance(0.25) }
      expect visit.view.viewpoint == viewpoint
        and visit.view.camera.zoom.is_near(walker.view.camera.zoom, 0.001)
    }
  }
}

test "she's on the screen within a second of a skip that's made while the view is switching" {
  (zoom, viewpoint, frames) = (each(-1.5, 0.0), each(Viewpoint.all), each(0, 10, 36, 71))
  for from in stops {
    for to in stops {
      var visit = about_to_skip(from, to, zoom, viewpoint)
      visit.view.viewpoint = if viewpoint == :inside { :outside } else { :inside }
      for _ in 0..frames { visit.advance(frame) }
      visit.skip()
      for i in 1..=180 {
        visit.advance(frame)
        if i >= 60 { expect_in_her_slice(visit) }
      }
    }
  }
}

test "from outside, a skip doesn't turn the picture" {
  var visit = about_to_skip(each(stops), each(stops), 0.0, :outside)
  down = visit.view.camera.down
  visit.skip()
  expect visit.view.camera.down == down
}
