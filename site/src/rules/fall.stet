// What her apples and her jumps have in common: how they're reported, and how their trails fade.
import ./flight { Flight }
import ./phrases

// A trail and a report stay this many seconds after the landing, which is time to switch views.
pub const afterglow = 20.0

// A flight of more than this many seconds is given its time, so that nothing seems lost.
const long_flight = 10.0

pub table Faller | subject: Str | subject_is: Str | origin: Str        | right_above: Str {
  apple          | "Your apple" | "Your apple is" | "where you let go" | "where it began"
  visitor        | "You"        | "You’re"        | "where you jumped" | "where you jumped"
}

// How strongly a trail shows, from 1 down to 0.
pub fn glow(since_landing: F64) -> F64 { ((afterglow - since_landing) / 4.0).clamp(0.0, 1.0) }

// `seconds` is the whole time of the flight.
pub fn report(faller: Faller, flight: Flight, seconds: F64, has_landed: Bool) -> Text {
  if not has_landed {
    if seconds <= long_flight { return "{faller.subject_is} in the air." }
    return "{faller.subject_is} in the air, on a flight of {seconds.to_fixed(0)} s."
  }

  time = "{faller.subject} flew for {seconds.to_fixed(1)} s"

  // No one spot is below the axis, so there's nothing to measure from.
  if flight.start.length() == 0.0 { return "{time}, from the hub to the street." }
  match phrases.describe_drift(flight.drift(seconds)) {
    some(drift) => "{time} and landed {drift} from {faller.origin}."
    none => "{time} and landed right below {faller.right_above}."
  }
}
