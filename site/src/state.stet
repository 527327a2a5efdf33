// The visit that's on the page, and everything that a person can do to it.
import ./rules/ring { Direction }
import ./rules/visit { Visit }

pub var visit = Visit {}

// The directions whose keys or buttons are down. The latest one wins.
var held: List<Direction> = []

pub fn advance(seconds: F64) {
  // A key that went down in a lane or a lift takes effect when she's back on a street.
  if @held.last() is some(direction) and @visit.visitor.errand == :resting {
    @visit.visitor.stroll(direction)
  }

  @visit.advance(seconds)
}

pub fn hold(direction: Direction) {
  if @held.has(direction) { return }
  @held.push(direction)
  @visit.visitor.stroll(direction)
}

pub fn release(direction: Direction) {
  @held.retain(other => other != direction)
  if @visit.visitor.errand == :strolling(direction) { @visit.visitor.stop() }
}

// A key that's let go in another window is never reported.
task release_on_blur {
  loop {
    await Window.wait_for(["blur"])
    for direction in Direction.all { release(direction) }
  }
}
