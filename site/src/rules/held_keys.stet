// The arrow keys and walk buttons that are down. The latest one wins, and sets her walking as it
// goes down. If she can't walk then, or is later sent somewhere, it waits its turn.
import ./oddity { Oddity }
import ./ring { Direction }
import ./visit { Visit }

// A key is overruled once she has picked a place since it went down.
data Key { direction: Direction, is_overruled: Bool = false }

// In the order that they went down.
pub type HeldKeys { keys: List<Key> = [] }

pub fn HeldKeys.new() -> HeldKeys { HeldKeys {} }

// Returns false if that one is down already.
pub fn HeldKeys.press(edit self, direction: Direction) -> Bool {
  if @keys.any(key => key.direction == direction) { return false }
  @keys.push(Key { direction })
  true
}

pub fn HeldKeys.release(edit self, direction: Direction) {
  @keys.retain(key => key.direction != direction)
}

pub fn HeldKeys.overrule(edit self) {
  for edit key in @keys { key.is_overruled = true }
}

// Plays one frame of a visit with these keys held, and returns the oddities that she earns. A key's
// turn comes as soon as she's free to walk: when she has nothing else to do, or when she lands,
// which has to be caught before a trip that she picked earlier in the air takes its first step.
pub fn HeldKeys.play_frame(self, edit visit: Visit, seconds: F64) -> List<Oddity> {
  key = @keys.last() else return visit.advance(seconds)
  if visit.visitor.errand == :resting { visit.visitor.stroll(key.direction) }
  was_in_air = visit.visitor.is_in_air()
  earned = visit.advance(seconds)
  has_landed = was_in_air and not visit.visitor.is_in_air()
  if has_landed and not key.is_overruled { visit.visitor.stroll(key.direction) }
  earned
}
