// These play whole visits, to see when each oddity counts.
import ./place
import ./playing { Frame, Goal, fly, pass, play_out, set_off, up_the_spoke }
import ./view { View }
import ./visit { Visit }

test "a lap is witnessed, with just the sights that it passes on that street" {
  var visit = Visit {}
  visit.visitor.start_lap()
  expect play_out(edit visit) == Set.of([Oddity.fountain, :falls, :lap])
}

test "passing through the hub is witnessed, at any frame rate" (height: place.Height, ms: Frame) {
  var visit = up_the_spoke(height, 0.0), hubs = 0
  visit.head_for(Destination { street: 0, spot: 255_000 })
  while visit.visitor.errand != :resting {
    hubs += visit.advance(F64(ms) / 1000.0).count(sight => sight == :hub)
  }

  expect hubs == if 0 < height < 56_000 { 1 } else { 0 }
}

test "a sight counts when she lands there" {
  var visit = Visit { visitor: Visitor(3_000) }
  visit.visitor.stroll(:antispinward)
  visit.jump()
  expect fly(edit visit) == [:falls]
  expect visit.visitor.place.spot == 354_411 and visit.visitor.errand == :resting
}

test "a sight that she flies over doesn't count" {
  var visit = up_the_spoke(30_000, 0.0)
  visit.start_fresh()
  expect visit.mark() == Place { spot: 28_037 }
  visit.jump()
  expect fly(edit visit).is_empty() and visit.visitor.place == Place { spot: 28_037 }
  expect visit.report()
    == "You flew for 4.6 s and landed 47.0 m against the spin from where you jumped."
}

// A model with no frames. It goes a meter at a time, so in a lane it sets foot on every street.
fn sights_along(from: Place, goal: Destination) -> Set<Oddity> {
  var here = from, sights = Set<Oddity>()
  loop {
    if oddity.at(here) is some(sight) { sights.add(sight) }
    if here == goal.place() { return sights }
    here = here.toward(goal, 1_000)
  }
}

// The frames take turns at these lengths, as they do on a screen that stutters.
fn expect_the_sights_along(start: Destination, goal: Goal, frames: [Frame]) {
  var visit = Visit {}
  visit.head_for(start)
  var earned = Set.of(visit.skip()), count = 0
  set_off(edit visit, goal)
  :heading_for(end) = visit.visitor.errand else panic("she has just set off")
  while visit.visitor.errand != :resting {
    for sight in visit.advance(F64(frames[count % frames.size]) / 1000.0) { earned.add(sight) }
    count += 1
  }

  _ = earned.swap_remove(:house_overhead)
  expect earned == sights_along(start.place(), end)
}

test "any walk earns just the sights along it, at any frame rate" (
  street: streets.Street,
  spot: Spot,
  goal: Goal,
  frames: (Frame, Frame),
) {
  expect_the_sights_along(Destination { street, spot }, goal, [frames.0, frames.1])
}

test "a walk down any lane, from any street to any other, earns just the sights along it" {
  ms = each(8, 17, 33, 110, 250)
  for lane in 0..360_000 by 30_000 {
    for from in 0..5 {
      for to in 0..5 {
        start = Destination { street: streets.Street(from), spot: Spot(lane) }
        expect_the_sights_along(start, :spot(streets.Street(to), Spot(lane)), [Frame(ms)])
      }
    }
  }
}

test "a house counts as overhead only if it was so when she picked it" {
  var visit = Visit {}
  visit.seek(houses.nearest(0, 135_000))
  expect not play_out(edit visit).has(:house_overhead)

  far_house = houses.nearest(2, 315_000)
  visit.seek(far_house)
  pass(edit visit, 20.0)
  visit.seek(far_house)
  expect play_out(edit visit).has(:house_overhead) and visit.progress.pin is none
}

test "a house that's already pinned counts too, if it's overhead when she picks it again" {
  var visit = Visit {}
  neighbor = houses.nearest(0, 23_400)
  visit.seek(neighbor)
  visit.head_for(Destination { street: 0, spot: 210_000 })
  _ = play_out(edit visit)
  expect visit.progress.pin?.house == neighbor
  visit.seek(neighbor)
  expect play_out(edit visit).has(:house_overhead)
}

test "a double click on the house next door doesn't make it overhead" {
  var visit = Visit {}
  for _ in 0..2 { visit.seek(houses.nearest(0, 23_400)) }
  expect not play_out(edit visit).has(:house_overhead) and visit.progress.pin is none
}

test "a house that wasn't overhead doesn't take over the credit for one that was" {
  var visit = Visit {}
  visit.seek(houses.nearest(0, 195_000))
  visit.seek(houses.nearest(0, 23_400))
  expect not play_out(edit visit).has(:house_overhead) and visit.progress.pin is none
}

test "in the air, a house is overhead by where she is, and not by the mark" {
  (near, is_overhead) = each((255_000, true), (75_000, false))
  var visit = up_the_spoke(each(44_000, 56_000), 0.0)
  visit.jump()
  visit.seek(houses.nearest(0, Spot(near)))
  expect visit.progress.pin?.was_overhead == is_overhead
}

// The door is at 195 m, and a jump on the way to it goes 13.305 m.
test "a pinned house counts if she lands within 2 m of its door, and not if she flies over it" {
  (spot, counts) = each((179_694, false), (179_695, true), (183_695, true), (183_696, false))
  var visit = Visit {}
  visit.seek(houses.nearest(0, 195_000))
  while visit.visitor.place.spot < spot { _ = visit.visitor.step(1) }
  visit.jump()
  expect fly(edit visit).has(:house_overhead) == counts and (visit.progress.pin is none) == counts
}

test "a pinned house counts if she skips to within 2 m of its door, and not if she skips past it" {
  (spot, counts) = each((192_999, false), (193_000, true), (197_000, true), (197_001, false))
  var visit = Visit { visitor: Visitor(16_000) }
  visit.seek(houses.nearest(0, 195_000))
  visit.head_for(Destination { street: 0, spot: Spot(spot) })
  expect visit.skip().has(:house_overhead) == counts and (visit.progress.pin is none) == counts
}

test "a skip to the house next door unpins it, and earns nothing" {
  var visit = Visit {}
  visit.seek(houses.nearest(0, 23_400))
  expect visit.skip().is_empty() and visit.progress.pin is none
}

test "the straight truth takes an apple's trail, seen from outside" {
  var visit = Visit {}
  visit.toss_up(0.0)
  pass(edit visit, 30.0)
  visit.view.viewpoint = :outside
  pass(edit visit, 2.0)
  expect visit.advance(0.1).is_empty()
  visit.toss_up(0.0)
  pass(edit visit, 1.0)
  expect visit.advance(0.1) == [:straight_line]
  visit.view.viewpoint = :inside
  expect visit.advance(0.1).is_empty()
}

test "The Short Cut takes a jump from below the hub that lands near the far side" {
  (height, counts) = each(
    (0, false),
    (41_000, false),
    (44_000, true),
    (46_000, false),
    (51_000, true),
    (56_000, false),
  )
  var visit = up_the_spoke(place.Height(height), 0.0)
  visit.jump()
  expect fly(edit visit).has(:short_cut) == counts and visit.advance(0.1).is_empty()
}

test "The Faithful Apple takes an apple that's dropped during that very jump" {
  var visit = Visit { visitor: Visitor(100_000) }
  for is_during in [false, true, false] {
    visit.toss_up(0.0)
    visit.jump()
    if is_during { visit.toss_up(0.0) }
    for _ in 0..12 { visit.toss_up(16.0) }
    expect fly(edit visit).has(:faithful_apple) == is_during
  }
}

test "asking for one sight doesn't bring back the one where she started fresh" {
  var visit = Visit { visitor: Visitor(44_000) }
  visit.start_fresh()
  visit.progress.ask_for(:falls)
  visit.head_for(Oddity.falls.site() else panic("it's a sight"))
  expect play_out(edit visit) == Set.of([Oddity.falls])
}

test "a sight where she lands counts after a fresh start, made there or in the air" {
  is_in_air = each(false, true)
  var visit = Visit { visitor: Visitor(40_000) }
  if is_in_air { visit.jump() }
  visit.start_fresh()
  visit.jump()
  expect fly(edit visit) == [:fountain]
}

test "after a fresh start, a sight counts once she has skipped away and back, even in one frame" {
  var visit = Visit { visitor: Visitor(44_000) }
  visit.start_fresh()
  for (spot, counts) in [(46_000, false), (100_000, false), (44_000, true)] {
    visit.head_for(Destination { street: 0, spot: Spot(spot) })
    expect visit.skip().has(:fountain) == counts
  }
}

test "an apple counts only if it was let go after the fresh start, even in the same instant" {
  (before, after) = (each(0, 1, 12, 13), each(0, 1, 13))
  var visit = Visit { view: View { viewpoint: :outside } }
  for _ in 0..before { visit.toss_up(16.0) }
  visit.start_fresh()
  for _ in 0..after { visit.toss_up(16.0) }
  pass(edit visit, 2.0)
  expect visit.advance(0.1).has(:straight_line) == (after > 0)
}

test "a new apple that draws no line doesn't bring back an old one's" {
  var visit = up_the_spoke(place.hub_height, 0.0)
  visit.view.viewpoint = :outside
  for _ in 0..each(1, 12) { visit.toss_up(16.0) }
  pass(edit visit, 2.0)
  expect visit.advance(0.1) == [:hub, :straight_line]
  visit.start_fresh()
  visit.toss_up(0.0)
  expect visit.advance(0.1).is_empty()
}
