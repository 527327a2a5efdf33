import ./lens { Lens }
import ./place
import ./ring
import ./streets
import ./waterworks { Cascade }

fn pass(edit visit: Visit, seconds: F64) {
  for _ in 0..(seconds * 50.0).round().to_int_clamped() { visit.advance(0.02) }
}

// How far a drop of the falls strays from a straight line across the screen, in pixels.
fn bend_on_screen(edit visit: Visit) -> F64 {
  flight = Cascade.falls.waterfall().middle_stream().flight
  var pixels = List<Vector>()
  for i in 0..=10 {
    pixels.push(Lens(visit.camera, 1280.0, 800.0).project(flight.in_town(F64(i) * 0.26), 4.4))
    pass(edit visit, 0.26)
  }

  chord = pixels[10] - pixels[0]
  pixels.map(pixel => (chord.cross(pixel - pixels[0]) / chord.length()).abs()).max() else 0.0
}

test "a falling drop crosses the screen in a straight line from outside, even while she walks" {
  var visit = Visit { viewpoint: :outside }
  if each(false, true) { visit.visitor.stroll(:spinward) }
  pass(edit visit, 4.0)
  expect bend_on_screen(edit visit) < 0.01
}

test "from inside, the same drop curves, and she's upright again" {
  var visit = Visit { viewpoint: :outside }
  pass(edit visit, 6.0)
  visit.viewpoint = :inside
  pass(edit visit, 4.0)
  expect drum.shortest(visit.camera.down - drum.angle_of(15_000)).abs() < 1e-6
  expect bend_on_screen(edit visit) > 20.0
}

test "a pause stops the drum and the visitor, but not the camera" {
  var visit = Visit { is_paused: true, viewpoint: :outside }
  visit.visitor.stroll(:spinward)
  pass(edit visit, 2.0)
  expect visit.seconds == 0.0 and visit.visitor.place.spot == 15_000
  expect visit.camera.stillness == 1.0
}

test "a long gap between frames is a short one" {
  var visit = Visit {}
  visit.visitor.stroll(:spinward)
  visit.advance(3600.0)
  expect visit.visitor.place.spot == 17_000
}

test "only the latest dozen apples are kept" {
  var visit = Visit {}
  for _ in 0..15 {
    visit.toss_up(0.0)
    visit.advance(0.25)
  }

  expect visit.apples.size == 12 and visit.apples[0].fall.began_at == 0.75
}

test "a throw goes the way of the drag, wherever she stands, and can only be so hard" {
  var visit = Visit { visitor: Visitor(90_000), aim: Vector { x: -8_000.0 } }
  visit.camera = Camera.on(visit.visitor.place)
  preview = visit.aimed_apple()
  visit.throw_as_aimed()
  expect visit.aim is none and visit.apples.last() == preview

  // Her hand is moving at 23.457 meters a second, up the town's y axis.
  expect (visit.apples[0].fall.flight.velocity - Vector { y: 23.457 - 32.0 }).length() < 0.001
}

// An Apple checks this of itself, and would panic. So these look for a throw that it would refuse.
test "the hardest throw meets the flight proofs' conditions, from every spot on a street" {
  for spot in 0..360_000 {
    var visit = Visit { visitor: Visitor(ring.Spot(spot)), aim: Vector { x: 1e6 } }
    visit.camera = Camera.on(visit.visitor.place)
    visit.visitor.stroll(:spinward)
    apple = visit.aimed_apple() else panic("she isn't in a lane")
    expect apple.fall.flight.starts_above(drum.radius)
  }
}

test "any throw meets the flight proofs' conditions, anywhere on her way to a hub" (
  street: streets.Street,
  steps: u8,
  reach: place.Reach,
  drag: (i32, i32),
  viewpoint: Viewpoint,
) {
  foot = streets.spoke_foot(street)
  var visit = Visit { visitor: Visitor(foot), viewpoint }
  visit.head_for(Destination { street, spot: foot, height: place.hub_height })
  for _ in 0..steps { _ = visit.visitor.step(reach) }
  visit.advance(0.1)
  visit.aim = Vector { x: F64(drag.0), y: F64(drag.1) }
  visit.throw_as_aimed()
  expect visit.apples.size == if visit.visitor.place.is_in_lane() { 0 } else { 1 }
  expect visit.apples.all(apple => apple.fall.flight.starts_above(drum.radius))
}

test "no gesture zooms past the limits" (factors: List<F64>) {
  var visit = Visit {}
  for factor in factors {
    visit.zoom_by(factor)
    visit.advance(0.25)
    expect -0.5 <= visit.camera.zoom <= 1.0
  }
}

fn up_the_spoke(height: place.Height, zoom: F64) -> Visit {
  var visit = Visit { visitor: Visitor(75_000), zoom }
  visit.head_for(Destination { street: 0, spot: 75_000, height })
  pass(edit visit, 12.0)
  visit
}

test "at the hub she can come closer at once, even if she looked up on the way" {
  var visit = up_the_spoke(place.hub_height, 1.0)
  visit.zoom_by(1.3)
  pass(edit visit, 4.0)
  expect visit.camera.zoom.is_near(0.738, 0.001)
}

type Notch = Int where -4 <= it <= 4
type Notches = List<Notch> where it.size <= 6

// Her zoom may be left over from anywhere, as -1.5 is from a close-up at the hub.
test "at any height, each zoom moves the picture by its own amount, as far as the limits" (
  height: place.Height,
  notches: Notches,
) {
  var visit = up_the_spoke(height, each(-1.5, 0.0, 1.0))
  for notch in notches {
    wanted = (visit.camera.zoom - 0.2 * F64(notch)).clamp(-0.5, 1.0)
    visit.zoom_by((0.2 * F64(notch)).exp())
    pass(edit visit, 4.0)
    expect visit.camera.zoom.is_near(wanted, 0.001)
  }
}

// Plays until she rests, and returns each oddity that she witnessed.
fn play_out(edit visit: Visit) -> Set<Oddity> {
  var witnessed = Set<Oddity>()
  while visit.visitor.errand != :resting {
    for sight in visit.advance(0.25) { witnessed.add(sight) }
  }

  witnessed
}

test "a lap is witnessed, with just the sights that it passes on that street" {
  var visit = Visit {}
  visit.visitor.start_lap()
  expect play_out(edit visit) == Set.of([Oddity.fountain, :falls, :lap])
}

type Frame = Int where 4 <= it <= 250

test "passing through the hub is witnessed, at any frame rate" (height: place.Height, ms: Frame) {
  var visit = up_the_spoke(height, 0.0), hubs = 0
  visit.head_for(Destination { street: 0, spot: 255_000 })
  while visit.visitor.errand != :resting {
    hubs += visit.advance(F64(ms) / 1000.0).count(sight => sight == :hub)
  }

  expect hubs == if 0 < height < 56_000 { 1 } else { 0 }
}

test "a house counts as overhead only if it was so when she picked it" {
  var visit = Visit {}
  visit.seek(houses.nearest(0, 135_000))
  expect not play_out(edit visit).has(:house_overhead)

  far_house = houses.nearest(2, 315_000)
  visit.seek(far_house)
  pass(edit visit, 20.0)
  visit.seek(far_house)
  expect play_out(edit visit).has(:house_overhead) and visit.sought is none
}

test "a house that's already pinned counts too, if it's overhead when she picks it again" {
  var visit = Visit {}
  neighbor = houses.nearest(0, 23_400)
  visit.seek(neighbor)
  visit.head_for(Destination { street: 0, spot: 210_000 })
  _ = play_out(edit visit)
  expect visit.sought == neighbor
  visit.seek(neighbor)
  expect play_out(edit visit).has(:house_overhead)
}

test "a double click on the house next door doesn't make it overhead" {
  var visit = Visit {}
  for _ in 0..2 { visit.seek(houses.nearest(0, 23_400)) }
  expect not play_out(edit visit).has(:house_overhead) and visit.sought is none
}

test "a house that wasn't overhead doesn't take over the credit for one that was" {
  var visit = Visit {}
  visit.seek(houses.nearest(0, 195_000))
  visit.seek(houses.nearest(0, 23_400))
  expect not play_out(edit visit).has(:house_overhead) and visit.sought is none
}

test "the straight truth takes an apple's trail, seen from outside" {
  var visit = Visit {}
  visit.toss_up(0.0)
  pass(edit visit, 30.0)
  visit.viewpoint = :outside
  pass(edit visit, 2.0)
  expect visit.advance(0.1).is_empty()
  visit.toss_up(0.0)
  pass(edit visit, 1.0)
  expect visit.advance(0.1) == [:straight_line]
  visit.viewpoint = :inside
  expect visit.advance(0.1).is_empty()
}

test "asking for one sight doesn't bring back the one where she started fresh" {
  var visit = Visit { visitor: Visitor(44_000) }
  visit.start_fresh()
  visit.ask_for(:falls)
  visit.head_for(Oddity.falls.site() else panic("it's a sight"))
  expect play_out(edit visit) == Set.of([Oddity.falls])
}

test "an apple counts only if it was let go after the fresh start, even in the same instant" {
  (before, after) = (each(0, 1, 12, 13), each(0, 1, 13))
  var visit = Visit { viewpoint: :outside }
  for _ in 0..before { visit.toss_up(16.0) }
  visit.start_fresh()
  for _ in 0..after { visit.toss_up(16.0) }
  pass(edit visit, 2.0)
  expect visit.advance(0.1).has(:straight_line) == (after > 0)
}

test "a new apple that draws no line doesn't bring back an old one's" {
  var visit = up_the_spoke(place.hub_height, 0.0)
  visit.viewpoint = :outside
  for _ in 0..each(1, 12) { visit.toss_up(16.0) }
  pass(edit visit, 2.0)
  expect visit.advance(0.1) == [:hub, :straight_line]
  visit.start_fresh()
  visit.toss_up(0.0)
  expect visit.advance(0.1).is_empty()
}

// Plays until she lands, and returns what that frame witnessed. None before it may witness
// anything.
fn fly(edit visit: Visit, frame: F64 = 0.02) -> List<Oddity> {
  loop {
    witnessed = visit.advance(frame)
    if not visit.visitor.is_in_air() { return witnessed }
    expect witnessed.is_empty()
  }
}

test "a sight counts when she lands there" {
  var visit = Visit { visitor: Visitor(3_000) }
  visit.visitor.stroll(:antispinward)
  visit.jump()
  expect fly(edit visit) == [:falls]
  expect visit.visitor.place.spot == 354_411 and visit.visitor.errand == :resting
}

test "a sight that she flies over doesn't count" {
  var visit = up_the_spoke(30_000, 0.0)
  visit.start_fresh()
  expect visit.mark() == Place { spot: 28_037 }
  visit.jump()
  expect fly(edit visit).is_empty() and visit.visitor.place == Place { spot: 28_037 }
  expect visit.report()
    == "You flew for 4.6 s and landed 47.0 m against the spin from where you jumped."
}

test "a sight where she lands counts after a fresh start, made there or in the air" {
  is_in_air = each(false, true)
  var visit = Visit { visitor: Visitor(40_000) }
  if is_in_air { visit.jump() }
  visit.start_fresh()
  visit.jump()
  expect fly(edit visit) == [:fountain]
}

// The door is at 195 m, and a jump on the way to it goes 13.305 m.
test "a pinned house counts if she lands within 2 m of its door, and not if she flies over it" {
  (spot, counts) = each((179_694, false), (179_695, true), (183_695, true), (183_696, false))
  var visit = Visit {}
  visit.seek(houses.nearest(0, 195_000))
  while visit.visitor.place.spot < spot { _ = visit.visitor.step(1) }
  visit.jump()
  expect fly(edit visit).has(:house_overhead) == counts and (visit.sought is none) == counts
}

test "in the air, a house is overhead by where she is, and not by the mark" {
  (near, is_overhead) = each((255_000, true), (75_000, false))
  var visit = up_the_spoke(each(44_000, 56_000), 0.0)
  visit.jump()
  visit.seek(houses.nearest(0, Spot(near)))
  expect visit.was_overhead == is_overhead
}

test "there's a mark in a lift and in the air, but not in the street" {
  var visit = up_the_spoke(30_000, 0.0)
  visit.head_for(visit.visitor.place.hub())
  expect visit.mark() == Place { spot: 59_757 }
  visit.head_for(inn.doorstep())
  expect visit.mark() == Place { spot: 41_831 }
  _ = play_out(edit visit)
  expect visit.mark() is none
  visit.jump()
  expect visit.mark() == Place { spot: 22_724 }
  _ = fly(edit visit)
  expect visit.mark() is none
}

test "a jump changes nothing if it's too long, or if she's in a lane or the air" {
  var too_high = up_the_spoke(52_000, 0.0), in_lane = Visit {}, in_air = Visit {}
  in_lane.head_for(Destination { street: 1, spot: 0 })
  pass(edit in_lane, 3.0)
  in_air.jump()
  expect too_high.mark() is none and in_lane.mark() is none
  var visit = each(too_high, in_lane, in_air)
  visit.toss_up(1.0)
  visit.is_paused = true
  before = visit
  visit.jump()
  expect visit == before
}

test "jumping ends a pause, and a pause freezes her" {
  var visit = Visit { is_paused: true }
  visit.jump()
  pass(edit visit, 1.0)
  hands = visit.visitor.hands(visit.seconds)
  visit.is_paused = true
  pass(edit visit, 5.0)
  expect hands.length() < 50.0 and visit.visitor.hands(visit.seconds) == hands
}

test "a jump ends a lap, which starts over where she lands" {
  var visit = Visit {}
  visit.visitor.start_lap()
  pass(edit visit, 12.5)
  visit.jump()
  _ = fly(edit visit)
  expect visit.visitor.place.spot == 128_305 and visit.visitor.errand == :resting
  expect visit.visitor.lap.blocks_entered().is_empty()
  for spot in [250_000, 15_000, 128_304, 128_305] {
    visit.head_for(Destination { street: 0, spot: Spot(spot) })
    expect play_out(edit visit).has(:lap) == (spot == 128_305)
  }
}

test "an apple that's dropped in the air stays at her hand" (height: place.Height, ms: Frame) {
  var visit = up_the_spoke(height, 0.0)
  if each(false, true) { visit.head_for(visit.visitor.place.hub()) }
  visit.jump()
  for _ in 0..each(0, 5) { visit.advance(F64(ms) / 1000.0) }
  visit.toss_up(0.0)
  while visit.visitor.is_in_air() {
    gap = visit.apples[0].fall.position(visit.seconds) - visit.visitor.hands(visit.seconds)
    expect gap.length() < 1e-6
    visit.advance(0.25)
  }
}

test "an apple that's tossed in the air leaves her at its own speed, toward the axis" {
  var visit = up_the_spoke(44_000, 0.0)
  visit.jump()
  pass(edit visit, 5.0)
  for speed in [0.0, 16.0] { visit.toss_up(speed) }
  (dropped, tossed) = (visit.apples[0].fall.flight, visit.apples[1].fall.flight)
  up = dropped.start * (-16.0 / dropped.start.length())
  expect (tossed.velocity - dropped.velocity - up).length() < 0.001
}

test "the report is of whichever began later, even in the same instant, until 20 s after it lands" {
  var visit = Visit {}
  visit.toss_up(16.0)
  visit.jump()
  expect visit.report() == "You’re in the air."
  visit.toss_up(0.0)
  expect visit.report() == "Your apple is in the air."
  pass(edit visit, 3.0)
  expect (visit.report() else "").starts_with("Your apple flew for 2.0 s")
  visit.jump()
  pass(edit visit, 21.9)
  expect (visit.report() else "").starts_with("You flew for 1.9 s")
  pass(edit visit, 0.1)
  expect visit.report() is none
}

type Press =
  | jump
  | lap
  | stop
  | ride
  | pause
  | fresh
  | skip
  | stroll(ring.Direction)
  | pick(streets.Street, Spot)
  | throw(i16, i16)

fn press(edit visit: Visit, pressed: Press) {
  match pressed {
    :jump => visit.jump()
    :lap => visit.visitor.start_lap()
    :stop => visit.visitor.stop()
    :ride => visit.head_for(visit.visitor.place.hub())
    :pause => visit.is_paused = not visit.is_paused
    :fresh => visit.start_fresh()
    :skip => visit.skip()
    :stroll(direction) => visit.visitor.stroll(direction)
    :pick(street, spot) => visit.seek(houses.nearest(street, spot))
    :throw(x, y) => {
      visit.aim = Vector { x: F64(x), y: F64(y) }
      visit.throw_as_aimed()
    }
  }
}

test "she lands on time where the mark said, at any frame rate, whatever is pressed in the air" (
  height: place.Height,
  before: Press,
  presses: List<Press>,
  ms: Frame,
) {
  var visit = up_the_spoke(height, 0.0)
  press(edit visit, before)
  (shown, frame) = (visit.mark(), F64(ms) / 1000.0)
  visit.jump()
  if height > 0 { expect visit.mark() == shown }
  jump = visit.last_jump else return
  mark = visit.mark()
  for pressed in presses {
    if not visit.visitor.is_in_air() { break }
    press(edit visit, pressed)
    expect visit.mark() == mark and visit.visitor.weight() == 0
    visit.advance(frame)
  }

  visit.is_paused = false
  if visit.visitor.is_in_air() { _ = fly(edit visit, frame: frame) }
  expect visit.visitor.footing() == mark
  expect 0.0 <= visit.seconds - jump.fall.began_at - jump.seconds() <= frame
}

test "The Short Cut takes a jump from below the hub that lands near the far side" {
  (height, counts) = each(
    (0, false),
    (41_000, false),
    (44_000, true),
    (46_000, false),
    (51_000, true),
    (56_000, false),
  )
  var visit = up_the_spoke(place.Height(height), 0.0)
  visit.jump()
  expect fly(edit visit).has(:short_cut) == counts and visit.advance(0.1).is_empty()
}

test "The Faithful Apple takes an apple that's dropped during that very jump" {
  var visit = Visit { visitor: Visitor(100_000) }
  for is_during in [false, true, false] {
    visit.toss_up(0.0)
    visit.jump()
    if is_during { visit.toss_up(0.0) }
    for _ in 0..12 { visit.toss_up(16.0) }
    expect fly(edit visit).has(:faithful_apple) == is_during
  }
}

// Anywhere that she can be sent, which random numbers alone would seldom find.
type Goal =
  | spot(streets.Street, Spot)
  | house(streets.Street, Spot)
  | sight(Oddity)
  | spoke(streets.Street, Spot, place.Height)
  | hub(streets.Street)

fn set_off(edit visit: Visit, goal: Goal) {
  match goal {
    :spot(street, spot) => visit.head_for(Destination { street, spot })
    :house(street, spot) => visit.seek(houses.nearest(street, spot))
    :sight(sight) => visit.head_for(sight.site() else inn.doorstep())
    :spoke(street, near, height) =>
      visit.head_for(Destination { street, spot: streets.nearest_spoke(street, near), height })
    :hub(street) => visit.head_for(visit.visitor.place.hub_of(street))
  }
}

test "from any point of any trip, a skip ends where the walk does, and earns what's there" (
  earlier: Goal,
  goal: Goal,
  frames: (u8, u8),
) {
  var visit = Visit {}
  set_off(edit visit, earlier)
  for _ in 0..frames.0 { visit.advance(0.25) }
  visit.visitor.stop()
  visit.sought = none
  set_off(edit visit, goal)
  for _ in 0..frames.1 % 64 { visit.advance(0.25) }
  if visit.visitor.errand == :resting { return }
  var walker = copy visit
  on_the_way = play_out(edit walker)
  earned = visit.skip()
  expect visit.visitor.place == walker.visitor.place and visit.visitor.errand == :resting
  expect visit.sought == walker.sought
  expect earned.has(:house_overhead) == on_the_way.has(:house_overhead)
  expect earned.filter(oddity => oddity != :house_overhead) == walker.advance(0.25)
}

test "a pinned house counts if she skips to within 2 m of its door, and not if she skips past it" {
  (spot, counts) = each((192_999, false), (193_000, true), (197_000, true), (197_001, false))
  var visit = Visit { visitor: Visitor(16_000) }
  visit.seek(houses.nearest(0, 195_000))
  visit.head_for(Destination { street: 0, spot: Spot(spot) })
  expect visit.skip().has(:house_overhead) == counts and (visit.sought is none) == counts
}

test "a skip to the house next door unpins it, and earns nothing" {
  var visit = Visit {}
  visit.seek(houses.nearest(0, 23_400))
  expect visit.skip().is_empty() and visit.sought is none
}

test "after a fresh start, a sight counts once she has skipped away and back, even in one frame" {
  var visit = Visit { visitor: Visitor(44_000) }
  visit.start_fresh()
  for (spot, counts) in [(46_000, false), (100_000, false), (44_000, true)] {
    visit.head_for(Destination { street: 0, spot: Spot(spot) })
    expect visit.skip().has(:fountain) == counts
  }
}

test "a skip finishes no lap, which starts over where it leaves her" {
  var visit = Visit {}
  visit.visitor.start_lap()
  pass(edit visit, 44.0)
  visit.head_for(inn.doorstep())
  expect visit.skip().is_empty() and visit.visitor.lap.blocks_entered().is_empty()
  for spot in [130_000, 250_000, 14_999, 15_000] {
    visit.head_for(Destination { street: 0, spot: Spot(spot) })
    expect play_out(edit visit).has(:lap) == (spot == 15_000)
  }
}

test "a skip changes nothing if she's resting, strolling, on a lap or in the air" {
  var visit = Visit {}
  press(edit visit, :pick(0, 195_000))
  press(edit visit, each(Press.stop, Press.stroll(:spinward), Press.lap, Press.jump))
  if visit.visitor.is_in_air() { press(edit visit, :ride) }
  visit.is_paused = true
  before = visit
  expect not visit.visitor.can_skip() and visit.skip().is_empty() and visit == before
}

// A model with no frames. It goes a meter at a time, so in a lane it sets foot on every street.
fn sights_along(from: Place, goal: Destination) -> Set<Oddity> {
  var here = from, sights = Set<Oddity>()
  loop {
    if oddity.at(here) is some(sight) { sights.add(sight) }
    if here == goal.place() { return sights }
    here = here.toward(goal, 1_000)
  }
}

// The frames take turns at these lengths, as they do on a screen that stutters.
fn expect_the_sights_along(start: Destination, goal: Goal, frames: [Frame]) {
  var visit = Visit {}
  visit.head_for(start)
  var earned = Set.of(visit.skip()), count = 0
  set_off(edit visit, goal)
  :heading_for(end) = visit.visitor.errand else panic("she has just set off")
  while visit.visitor.errand != :resting {
    for sight in visit.advance(F64(frames[count % frames.size]) / 1000.0) { earned.add(sight) }
    count += 1
  }

  _ = earned.swap_remove(:house_overhead)
  expect earned == sights_along(start.place(), end)
}

test "any walk earns just the sights along it, at any frame rate" (
  street: streets.Street,
  spot: Spot,
  goal: Goal,
  frames: (Frame, Frame),
) {
  expect_the_sights_along(Destination { street, spot }, goal, [frames.0, frames.1])
}

test "a walk down any lane, from any street to any other, earns just the sights along it" {
  ms = each(8, 17, 33, 110, 250)
  for lane in 0..360_000 by 30_000 {
    for from in 0..5 {
      for to in 0..5 {
        start = Destination { street: streets.Street(from), spot: Spot(lane) }
        expect_the_sights_along(start, :spot(streets.Street(to), Spot(lane)), [Frame(ms)])
      }
    }
  }
}
