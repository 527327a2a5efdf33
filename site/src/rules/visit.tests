import ./place
import ./playing { Frame, Goal, fly, pass, play_out, set_off, up_the_spoke }
import ./ring
import ./streets

test "a pause stops the drum and the visitor, but not the camera" {
  var visit = Visit { is_paused: true, view: View { viewpoint: :outside } }
  visit.visitor.stroll(:spinward)
  pass(edit visit, 2.0)
  expect visit.seconds == 0.0 and visit.visitor.place.spot == 15_000
  expect visit.view.camera.stillness == 1.0
}

test "a long gap between frames is a short one" {
  var visit = Visit {}
  visit.visitor.stroll(:spinward)
  visit.advance(3600.0)
  expect visit.visitor.place.spot == 17_000
}

test "a lap is witnessed, with just the sights that it passes on that street" {
  var visit = Visit {}
  visit.visitor.start_lap()
  expect play_out(edit visit) == Set.of([Oddity.fountain, :falls, :lap])
}

test "passing through the hub is witnessed, at any frame rate" (height: place.Height, ms: Frame) {
  var visit = up_the_spoke(height, 0.0), hubs = 0
  visit.head_for(Destination { street: 0, spot: 255_000 })
  while visit.visitor.errand != :resting {
    hubs += visit.advance(F64(ms) / 1000.0).count(sight => sight == :hub)
  }

  expect hubs == if 0 < height < 56_000 { 1 } else { 0 }
}

test "a house counts as overhead only if it was so when she picked it" {
  var visit = Visit {}
  visit.seek(houses.nearest(0, 135_000))
  expect not play_out(edit visit).has(:house_overhead)

  far_house = houses.nearest(2, 315_000)
  visit.seek(far_house)
  pass(edit visit, 20.0)
  visit.seek(far_house)
  expect play_out(edit visit).has(:house_overhead) and visit.sought is none
}

test "a house that's already pinned counts too, if it's overhead when she picks it again" {
  var visit = Visit {}
  neighbor = houses.nearest(0, 23_400)
  visit.seek(neighbor)
  visit.head_for(Destination { street: 0, spot: 210_000 })
  _ = play_out(edit visit)
  expect visit.sought == neighbor
  visit.seek(neighbor)
  expect play_out(edit visit).has(:house_overhead)
}

test "a double click on the house next door doesn't make it overhead" {
  var visit = Visit {}
  for _ in 0..2 { visit.seek(houses.nearest(0, 23_400)) }
  expect not play_out(edit visit).has(:house_overhead) and visit.sought is none
}

test "a house that wasn't overhead doesn't take over the credit for one that was" {
  var visit = Visit {}
  visit.seek(houses.nearest(0, 195_000))
  visit.seek(houses.nearest(0, 23_400))
  expect not play_out(edit visit).has(:house_overhead) and visit.sought is none
}

test "the straight truth takes an apple's trail, seen from outside" {
  var visit = Visit {}
  visit.toss_up(0.0)
  pass(edit visit, 30.0)
  visit.view.viewpoint = :outside
  pass(edit visit, 2.0)
  expect visit.advance(0.1).is_empty()
  visit.toss_up(0.0)
  pass(edit visit, 1.0)
  expect visit.advance(0.1) == [:straight_line]
  visit.view.viewpoint = :inside
  expect visit.advance(0.1).is_empty()
}

test "asking for one sight doesn't bring back the one where she started fresh" {
  var visit = Visit { visitor: Visitor(44_000) }
  visit.start_fresh()
  visit.ask_for(:falls)
  visit.head_for(Oddity.falls.site() else panic("it's a sight"))
  expect play_out(edit visit) == Set.of([Oddity.falls])
}

test "an apple counts only if it was let go after the fresh start, even in the same instant" {
  (before, after) = (each(0, 1, 12, 13), each(0, 1, 13))
  var visit = Visit { view: View { viewpoint: :outside } }
  for _ in 0..before { visit.toss_up(16.0) }
  visit.start_fresh()
  for _ in 0..after { visit.toss_up(16.0) }
  pass(edit visit, 2.0)
  expect visit.advance(0.1).has(:straight_line) == (after > 0)
}

test "a new apple that draws no line doesn't bring back an old one's" {
  var visit = up_the_spoke(place.hub_height, 0.0)
  visit.view.viewpoint = :outside
  for _ in 0..each(1, 12) { visit.toss_up(16.0) }
  pass(edit visit, 2.0)
  expect visit.advance(0.1) == [:hub, :straight_line]
  visit.start_fresh()
  visit.toss_up(0.0)
  expect visit.advance(0.1).is_empty()
}

test "a sight counts when she lands there" {
  var visit = Visit { visitor: Visitor(3_000) }
  visit.visitor.stroll(:antispinward)
  visit.jump()
  expect fly(edit visit) == [:falls]
  expect visit.visitor.place.spot == 354_411 and visit.visitor.errand == :resting
}

test "a sight that she flies over doesn't count" {
  var visit = up_the_spoke(30_000, 0.0)
  visit.start_fresh()
  expect visit.mark() == Place { spot: 28_037 }
  visit.jump()
  expect fly(edit visit).is_empty() and visit.visitor.place == Place { spot: 28_037 }
  expect visit.report()
    == "You flew for 4.6 s and landed 47.0 m against the spin from where you jumped."
}

test "a sight where she lands counts after a fresh start, made there or in the air" {
  is_in_air = each(false, true)
  var visit = Visit { visitor: Visitor(40_000) }
  if is_in_air { visit.jump() }
  visit.start_fresh()
  visit.jump()
  expect fly(edit visit) == [:fountain]
}

// The door is at 195 m, and a jump on the way to it goes 13.305 m.
test "a pinned house counts if she lands within 2 m of its door, and not if she flies over it" {
  (spot, counts) = each((179_694, false), (179_695, true), (183_695, true), (183_696, false))
  var visit = Visit {}
  visit.seek(houses.nearest(0, 195_000))
  while visit.visitor.place.spot < spot { _ = visit.visitor.step(1) }
  visit.jump()
  expect fly(edit visit).has(:house_overhead) == counts and (visit.sought is none) == counts
}

test "in the air, a house is overhead by where she is, and not by the mark" {
  (near, is_overhead) = each((255_000, true), (75_000, false))
  var visit = up_the_spoke(each(44_000, 56_000), 0.0)
  visit.jump()
  visit.seek(houses.nearest(0, Spot(near)))
  expect visit.was_overhead == is_overhead
}

test "there's a mark in a lift and in the air, but not in the street" {
  var visit = up_the_spoke(30_000, 0.0)
  visit.head_for(visit.visitor.place.hub())
  expect visit.mark() == Place { spot: 59_757 }
  visit.head_for(inn.doorstep())
  expect visit.mark() == Place { spot: 41_831 }
  _ = play_out(edit visit)
  expect visit.mark() is none
  visit.jump()
  expect visit.mark() == Place { spot: 22_724 }
  _ = fly(edit visit)
  expect visit.mark() is none
}

test "a jump changes nothing if it's too long, or if she's in a lane or the air" {
  var too_high = up_the_spoke(52_000, 0.0), in_lane = Visit {}, in_air = Visit {}
  in_lane.head_for(Destination { street: 1, spot: 0 })
  pass(edit in_lane, 3.0)
  in_air.jump()
  expect too_high.mark() is none and in_lane.mark() is none
  var visit = each(too_high, in_lane, in_air)
  visit.toss_up(1.0)
  visit.is_paused = true
  before = visit
  visit.jump()
  expect visit == before
}

test "jumping ends a pause, and a pause freezes her" {
  var visit = Visit { is_paused: true }
  visit.jump()
  pass(edit visit, 1.0)
  hands = visit.visitor.hands(visit.seconds)
  visit.is_paused = true
  pass(edit visit, 5.0)
  expect hands.length() < 50.0 and visit.visitor.hands(visit.seconds) == hands
}

test "a jump ends a lap, which starts over where she lands" {
  var visit = Visit {}
  visit.visitor.start_lap()
  pass(edit visit, 12.5)
  visit.jump()
  _ = fly(edit visit)
  expect visit.visitor.place.spot == 128_305 and visit.visitor.errand == :resting
  expect visit.visitor.lap.blocks_entered().is_empty()
  for spot in [250_000, 15_000, 128_304, 128_305] {
    visit.head_for(Destination { street: 0, spot: Spot(spot) })
    expect play_out(edit visit).has(:lap) == (spot == 128_305)
  }
}

test "an apple that's dropped in the air stays at her hand" (height: place.Height, ms: Frame) {
  var visit = up_the_spoke(height, 0.0)
  if each(false, true) { visit.head_for(visit.visitor.place.hub()) }
  visit.jump()
  for _ in 0..each(0, 5) { visit.advance(F64(ms) / 1000.0) }
  visit.toss_up(0.0)
  while visit.visitor.is_in_air() {
    gap = visit.falls.apples[0].fall.position(visit.seconds) - visit.visitor.hands(visit.seconds)
    expect gap.length() < 1e-6
    visit.advance(0.25)
  }
}

test "an apple that's tossed in the air leaves her at its own speed, toward the axis" {
  var visit = up_the_spoke(44_000, 0.0)
  visit.jump()
  pass(edit visit, 5.0)
  for speed in [0.0, 16.0] { visit.toss_up(speed) }
  (dropped, tossed) = (visit.falls.apples[0].fall.flight, visit.falls.apples[1].fall.flight)
  up = dropped.start * (-16.0 / dropped.start.length())
  expect (tossed.velocity - dropped.velocity - up).length() < 0.001
}

type Press =
  | jump
  | lap
  | stop
  | ride
  | pause
  | fresh
  | skip
  | stroll(ring.Direction)
  | pick(streets.Street, Spot)
  | throw(i16, i16)

fn press(edit visit: Visit, pressed: Press) {
  match pressed {
    :jump => visit.jump()
    :lap => visit.visitor.start_lap()
    :stop => visit.visitor.stop()
    :ride => visit.head_for(visit.visitor.place.hub())
    :pause => visit.is_paused = not visit.is_paused
    :fresh => visit.start_fresh()
    :skip => visit.skip()
    :stroll(direction) => visit.visitor.stroll(direction)
    :pick(street, spot) => visit.seek(houses.nearest(street, spot))
    :throw(x, y) => {
      visit.aim = Aim { drag: Vector { x: F64(x), y: F64(y) } }
      visit.throw_as_aimed()
    }
  }
}

test "she lands on time where the mark said, at any frame rate, whatever is pressed in the air" (
  height: place.Height,
  before: Press,
  presses: List<Press>,
  ms: Frame,
) {
  var visit = up_the_spoke(height, 0.0)
  press(edit visit, before)
  (shown, frame) = (visit.mark(), F64(ms) / 1000.0)
  visit.jump()
  if height > 0 { expect visit.mark() == shown }
  jump = visit.falls.last_jump else return
  mark = visit.mark()
  for pressed in presses {
    if not visit.visitor.is_in_air() { break }
    press(edit visit, pressed)
    expect visit.mark() == mark and visit.visitor.weight() == 0
    visit.advance(frame)
  }

  visit.is_paused = false
  if visit.visitor.is_in_air() { _ = fly(edit visit, frame: frame) }
  expect visit.visitor.footing() == mark
  expect 0.0 <= visit.seconds - jump.fall.began_at - jump.seconds() <= frame
}

test "The Short Cut takes a jump from below the hub that lands near the far side" {
  (height, counts) = each(
    (0, false),
    (41_000, false),
    (44_000, true),
    (46_000, false),
    (51_000, true),
    (56_000, false),
  )
  var visit = up_the_spoke(place.Height(height), 0.0)
  visit.jump()
  expect fly(edit visit).has(:short_cut) == counts and visit.advance(0.1).is_empty()
}

test "The Faithful Apple takes an apple that's dropped during that very jump" {
  var visit = Visit { visitor: Visitor(100_000) }
  for is_during in [false, true, false] {
    visit.toss_up(0.0)
    visit.jump()
    if is_during { visit.toss_up(0.0) }
    for _ in 0..12 { visit.toss_up(16.0) }
    expect fly(edit visit).has(:faithful_apple) == is_during
  }
}

test "from any point of any trip, a skip ends where the walk does, and earns what's there" (
  earlier: Goal,
  goal: Goal,
  frames: (u8, u8),
) {
  var visit = Visit {}
  set_off(edit visit, earlier)
  for _ in 0..frames.0 { visit.advance(0.25) }
  visit.visitor.stop()
  visit.sought = none
  set_off(edit visit, goal)
  for _ in 0..frames.1 % 64 { visit.advance(0.25) }
  if visit.visitor.errand == :resting { return }
  var walker = copy visit
  on_the_way = play_out(edit walker)
  earned = visit.skip()
  expect visit.visitor.place == walker.visitor.place and visit.visitor.errand == :resting
  expect visit.sought == walker.sought
  expect earned.has(:house_overhead) == on_the_way.has(:house_overhead)
  expect earned.filter(oddity => oddity != :house_overhead) == walker.advance(0.25)
}

test "a pinned house counts if she skips to within 2 m of its door, and not if she skips past it" {
  (spot, counts) = each((192_999, false), (193_000, true), (197_000, true), (197_001, false))
  var visit = Visit { visitor: Visitor(16_000) }
  visit.seek(houses.nearest(0, 195_000))
  visit.head_for(Destination { street: 0, spot: Spot(spot) })
  expect visit.skip().has(:house_overhead) == counts and (visit.sought is none) == counts
}

test "a skip to the house next door unpins it, and earns nothing" {
  var visit = Visit {}
  visit.seek(houses.nearest(0, 23_400))
  expect visit.skip().is_empty() and visit.sought is none
}

test "after a fresh start, a sight counts once she has skipped away and back, even in one frame" {
  var visit = Visit { visitor: Visitor(44_000) }
  visit.start_fresh()
  for (spot, counts) in [(46_000, false), (100_000, false), (44_000, true)] {
    visit.head_for(Destination { street: 0, spot: Spot(spot) })
    expect visit.skip().has(:fountain) == counts
  }
}

test "a skip finishes no lap, which starts over where it leaves her" {
  var visit = Visit {}
  visit.visitor.start_lap()
  pass(edit visit, 44.0)
  visit.head_for(inn.doorstep())
  expect visit.skip().is_empty() and visit.visitor.lap.blocks_entered().is_empty()
  for spot in [130_000, 250_000, 14_999, 15_000] {
    visit.head_for(Destination { street: 0, spot: Spot(spot) })
    expect play_out(edit visit).has(:lap) == (spot == 15_000)
  }
}

test "a skip changes nothing if she's resting, strolling, on a lap or in the air" {
  var visit = Visit {}
  press(edit visit, :pick(0, 195_000))
  press(edit visit, each(Press.stop, Press.stroll(:spinward), Press.lap, Press.jump))
  if visit.visitor.is_in_air() { press(edit visit, :ride) }
  visit.is_paused = true
  before = visit
  expect not visit.visitor.can_skip() and visit.skip().is_empty() and visit == before
}

// A model with no frames. It goes a meter at a time, so in a lane it sets foot on every street.
fn sights_along(from: Place, goal: Destination) -> Set<Oddity> {
  var here = from, sights = Set<Oddity>()
  loop {
    if oddity.at(here) is some(sight) { sights.add(sight) }
    if here == goal.place() { return sights }
    here = here.toward(goal, 1_000)
  }
}

// The frames take turns at these lengths, as they do on a screen that stutters.
fn expect_the_sights_along(start: Destination, goal: Goal, frames: [Frame]) {
  var visit = Visit {}
  visit.head_for(start)
  var earned = Set.of(visit.skip()), count = 0
  set_off(edit visit, goal)
  :heading_for(end) = visit.visitor.errand else panic("she has just set off")
  while visit.visitor.errand != :resting {
    for sight in visit.advance(F64(frames[count % frames.size]) / 1000.0) { earned.add(sight) }
    count += 1
  }

  _ = earned.swap_remove(:house_overhead)
  expect earned == sights_along(start.place(), end)
}

test "any walk earns just the sights along it, at any frame rate" (
  street: streets.Street,
  spot: Spot,
  goal: Goal,
  frames: (Frame, Frame),
) {
  expect_the_sights_along(Destination { street, spot }, goal, [frames.0, frames.1])
}

test "a walk down any lane, from any street to any other, earns just the sights along it" {
  ms = each(8, 17, 33, 110, 250)
  for lane in 0..360_000 by 30_000 {
    for from in 0..5 {
      for to in 0..5 {
        start = Destination { street: streets.Street(from), spot: Spot(lane) }
        expect_the_sights_along(start, :spot(streets.Street(to), Spot(lane)), [Frame(ms)])
      }
    }
  }
}
