// One of her apples or her jumps, from its start until its trail has faded. apple.stet and
// jump.stet have only how each one begins, and what's proved of it.
import ./flight { Flight }
import ./phrases
import ./streets { Street }
import ./vector { Vector }

// A trail and a report stay this many seconds after the landing, which is time to switch views.
const afterglow = 20.0

// The trail fades over the last few of those seconds.
const fading_time = 4.0

// A flight of more than this many seconds is given its time, so that nothing seems lost.
const long_flight = 10.0

pub table Faller | subject: Str | subject_is: Str | origin: Str        | right_above: Str {
  apple          | "Your apple" | "Your apple is" | "where you let go" | "where it began"
  visitor        | "You"        | "You’re"        | "where you jumped" | "where you jumped"
}

pub data Fall {
  faller: Faller,
  flight: Flight,
  street: Street,
  began_at: F64,
  // How long it's in the air. An apple that's at rest among the stars never lands, and has none.
  seconds: F64?,
}

pub fn Fall.age(self, now: F64) -> F64 { now - @began_at }

pub fn Fall.time_in_air(self, now: F64) -> F64 { min(@age(now), @seconds else F64.infinity()) }

// At the very instant that its time is up, she has landed, but an apple is still in the air.
pub fn Fall.has_landed(self, now: F64) -> Bool {
  seconds = @seconds else return false
  match @faller {
    :visitor => @age(now) >= seconds
    :apple => @age(now) > seconds
  }
}

// Where the apple is in town, or her hands. Once it has landed, that doesn't change.
pub fn Fall.position(self, now: F64) -> Vector { @flight.in_town(@time_in_air(now)) }

// How strongly its trail shows, from 1 down to 0. That of an apple that never lands never fades.
pub fn Fall.glow(self, now: F64) -> F64 {
  since_landing = @age(now) - @time_in_air(now)
  ((afterglow - since_landing) / fading_time).clamp(0.0, 1.0)
}

// Whether its report still shows. For an apple that never lands, the time runs from letting go.
pub fn Fall.is_recent(self, now: F64) -> Bool { @age(now) - (@seconds else 0.0) < afterglow }

pub fn Fall.report(self, now: F64) -> Text {
  seconds = @seconds else return "Your apple hangs right where you left it."
  if not @has_landed(now) {
    if seconds <= long_flight { return "{@faller.subject_is} in the air." }
    return "{@faller.subject_is} in the air, on a flight of {seconds.to_fixed(0)} s."
  }

  time = "{@faller.subject} flew for {seconds.to_fixed(1)} s"

  // No one spot is below the axis, so there's nothing to measure from.
  if @flight.start.length() == 0.0 { return "{time}, from the hub to the street." }
  match phrases.describe_drift(@flight.drift(seconds)) {
    some(drift) => "{time} and landed {drift} from {@faller.origin}."
    none => "{time} and landed right below {@faller.right_above}."
  }
}
