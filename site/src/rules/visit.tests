// The clock, jumps and skips. earning.tests has when each oddity counts.
import ./place
import ./playing { Frame, Goal, fly, pass, play_out, set_off, up_the_spoke }
import ./ring
import ./streets

test "a pause stops the drum and the visitor, but not the camera" {
  var visit = Visit { is_paused: true, view: View { viewpoint: :outside } }
  visit.visitor.stroll(:spinward)
  pass(edit visit, 2.0)
  expect visit.seconds == 0.0 and visit.visitor.place.spot == 15_000
  expect visit.view.camera.stillness == 1.0
}

test "a long gap between frames is a short one" {
  var visit = Visit {}
  visit.visitor.stroll(:spinward)
  visit.advance(3600.0)
  expect visit.visitor.place.spot == 17_000
}

test "there's a mark in a lift and in the air, but not in the street" {
  var visit = up_the_spoke(30_000, 0.0)
  visit.head_for(visit.visitor.place.hub())
  expect visit.mark() == Place { spot: 59_757 }
  visit.head_for(inn.doorstep())
  expect visit.mark() == Place { spot: 41_831 }
  _ = play_out(edit visit)
  expect visit.mark() is none
  visit.jump()
  expect visit.mark() == Place { spot: 22_724 }
  _ = fly(edit visit)
  expect visit.mark() is none
}

test "a jump changes nothing if it's too long, or if she's in a lane or the air" {
  var too_high = up_the_spoke(52_000, 0.0), in_lane = Visit {}, in_air = Visit {}
  in_lane.head_for(Destination { street: 1, spot: 0 })
  pass(edit in_lane, 3.0)
  in_air.jump()
  expect too_high.mark() is none and in_lane.mark() is none
  var visit = each(too_high, in_lane, in_air)
  visit.toss_up(1.0)
  visit.is_paused = true
  before = visit
  visit.jump()
  expect visit == before
}

test "jumping ends a pause, and a pause freezes her" {
  var visit = Visit { is_paused: true }
  visit.jump()
  pass(edit visit, 1.0)
  hands = visit.visitor.hands(visit.seconds)
  visit.is_paused = true
  pass(edit visit, 5.0)
  expect hands.length() < 50.0 and visit.visitor.hands(visit.seconds) == hands
}

test "a jump ends a lap, which starts over where she lands" {
  var visit = Visit {}
  visit.visitor.start_lap()
  pass(edit visit, 12.5)
  visit.jump()
  _ = fly(edit visit)
  expect visit.visitor.place.spot == 128_305 and visit.visitor.errand == :resting
  expect visit.visitor.lap.blocks_entered().is_empty()
  for spot in [250_000, 15_000, 128_304, 128_305] {
    visit.head_for(Destination { street: 0, spot: Spot(spot) })
    expect play_out(edit visit).has(:lap) == (spot == 128_305)
  }
}

test "an apple that's dropped in the air stays at her hand" (height: place.Height, ms: Frame) {
  var visit = up_the_spoke(height, 0.0)
  if each(false, true) { visit.head_for(visit.visitor.place.hub()) }
  visit.jump()
  for _ in 0..each(0, 5) { visit.advance(F64(ms) / 1000.0) }
  visit.toss_up(0.0)
  while visit.visitor.is_in_air() {
    gap = visit.falls.apples[0].fall.position(visit.seconds) - visit.visitor.hands(visit.seconds)
    expect gap.length() < 1e-6
    visit.advance(0.25)
  }
}

test "an apple that's tossed in the air leaves her at its own speed, toward the axis" {
  var visit = up_the_spoke(44_000, 0.0)
  visit.jump()
  pass(edit visit, 5.0)
  for speed in [0.0, 16.0] { visit.toss_up(speed) }
  (dropped, tossed) = (visit.falls.apples[0].fall.flight, visit.falls.apples[1].fall.flight)
  up = dropped.start * (-16.0 / dropped.start.length())
  expect (tossed.velocity - dropped.velocity - up).length() < 0.001
}

type Press =
  | jump
  | lap
  | stop
  | ride
  | pause
  | fresh
  | skip
  | stroll(ring.Direction)
  | pick(streets.Street, Spot)
  | throw(i16, i16)

fn press(edit visit: Visit, pressed: Press) {
  match pressed {
    :jump => visit.jump()
    :lap => visit.visitor.start_lap()
    :stop => visit.visitor.stop()
    :ride => visit.head_for(visit.visitor.place.hub())
    :pause => visit.is_paused = not visit.is_paused
    :fresh => visit.start_fresh()
    :skip => visit.skip()
    :stroll(direction) => visit.visitor.stroll(direction)
    :pick(street, spot) => visit.seek(houses.nearest(street, spot))
    :throw(x, y) => {
      visit.aim = Aim { drag: Vector { x: F64(x), y: F64(y) } }
      visit.throw_as_aimed()
    }
  }
}

test "she lands on time where the mark said, at any frame rate, whatever is pressed in the air" (
  height: place.Height,
  before: Press,
  presses: List<Press>,
  ms: Frame,
) {
  var visit = up_the_spoke(height, 0.0)
  press(edit visit, before)
  (shown, frame) = (visit.mark(), F64(ms) / 1000.0)
  visit.jump()
  if height > 0 { expect visit.mark() == shown }
  jump = visit.falls.last_jump else return
  mark = visit.mark()
  for pressed in presses {
    if not visit.visitor.is_in_air() { break }
    press(edit visit, pressed)
    expect visit.mark() == mark and visit.visitor.weight() == 0
    visit.advance(frame)
  }

  visit.is_paused = false
  if visit.visitor.is_in_air() { _ = fly(edit visit, frame: frame) }
  expect visit.visitor.footing() == mark
  expect 0.0 <= visit.seconds - jump.fall.began_at - jump.seconds() <= frame
}

test "from any point of any trip, a skip ends where the walk does, and earns what's there" (
  earlier: Goal,
  goal: Goal,
  frames: (u8, u8),
) {
  var visit = Visit {}
  set_off(edit visit, earlier)
  for _ in 0..frames.0 { visit.advance(0.25) }
  visit.visitor.stop()
  visit.progress.pin = none
  set_off(edit visit, goal)
  for _ in 0..frames.1 % 64 { visit.advance(0.25) }
  if visit.visitor.errand == :resting { return }
  var walker = copy visit
  on_the_way = play_out(edit walker)
  earned = visit.skip()
  expect visit.visitor.place == walker.visitor.place and visit.visitor.errand == :resting
  expect visit.progress.pin == walker.progress.pin
  expect earned.has(:house_overhead) == on_the_way.has(:house_overhead)
  expect earned.filter(oddity => oddity != :house_overhead) == walker.advance(0.25)
}

test "a skip finishes no lap, which starts over where it leaves her" {
  var visit = Visit {}
  visit.visitor.start_lap()
  pass(edit visit, 44.0)
  visit.head_for(inn.doorstep())
  expect visit.skip().is_empty() and visit.visitor.lap.blocks_entered().is_empty()
  for spot in [130_000, 250_000, 14_999, 15_000] {
    visit.head_for(Destination { street: 0, spot: Spot(spot) })
    expect play_out(edit visit).has(:lap) == (spot == 15_000)
  }
}

test "a skip changes nothing if she's resting, strolling, on a lap or in the air" {
  var visit = Visit {}
  press(edit visit, :pick(0, 195_000))
  press(edit visit, each(Press.stop, Press.stroll(:spinward), Press.lap, Press.jump))
  if visit.visitor.is_in_air() { press(edit visit, :ride) }
  visit.is_paused = true
  before = visit
  expect not visit.visitor.can_skip() and visit.skip().is_empty() and visit == before
}
