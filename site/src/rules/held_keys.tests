import ./place { Destination }

fn play(keys: HeldKeys, edit visit: Visit, frames: Int) {
  for _ in 0..frames { _ = keys.play_frame(edit visit, 0.25) }
}

test "a key that repeats keeps its place behind a later one" {
  var keys = HeldKeys(), visit = Visit {}
  expect keys.press(:spinward) and keys.press(:antispinward) and not keys.press(:spinward)
  play(keys, edit visit, 1)
  expect visit.visitor.place.spot == 13_000
}

// The trip is 4 m, and she goes 2 m in a frame.
test "a key that's overruled waits until her trip is over, and leaves her one frame at its end" {
  var keys = HeldKeys(), visit = Visit {}
  _ = keys.press(:antispinward)
  visit.head_for(Destination { street: 0, spot: 19_000 })
  keys.overrule()
  play(keys, edit visit, 2)
  expect visit.visitor.place.spot == 19_000 and visit.visitor.errand == :resting
  play(keys, edit visit, 1)
  expect visit.visitor.place.spot == 17_000
}

// She's in the air for 1.9 s.
test "in the very frame that she lands, a key takes over from a trip unless it's overruled" {
  is_overruled = each(false, true)
  var keys = HeldKeys(), visit = Visit {}
  visit.jump()
  visit.head_for(visit.visitor.place.hub())
  _ = keys.press(:antispinward)
  if is_overruled { keys.overrule() }
  play(keys, edit visit, 8)
  expect visit.visitor.place.spot == 22_724
  expect (visit.visitor.errand == :strolling(:antispinward)) == not is_overruled
}
