// A waterfall or a fountain is a few streams that fan out from one spout, and their basin.
import ./basin { Basin }
import ./drum
import ./flight { Flight }
import ./ring { Spot }
import ./vector { Vector }

// How far above the ground the water in a basin stands, in meters.
pub const water_level = 0.6

// Every drop of a stream makes the same flight, each starting at its own time.
pub type Stream {
  pub readonly flight: Flight,
  pub readonly seconds: F64,
  pub readonly landing: Spot,
}
  // Streams are only made as the page is built, so one that broke this would stop the build.
  where flight.starts_above(drum.radius - water_level)
  claim identical(some(@seconds), @flight.age_at_radius(drum.radius - water_level))

// Every drop flies straight, and is above the water until the time that's given for its landing.
pub proof fn falls_to_the_water(stream: Stream, age: F64) {
  spec surface = drum.radius - water_level
  claim flight.comes_down(stream.flight, surface, stream.seconds)
  claim if 0.0 <= age <= stream.seconds { flight.is_on_its_way(stream.flight, surface, age) }

  flight.falls_straight_to_the_ground(stream.flight, surface, stream.seconds, age)
}

fn Stream.new(flight: Flight) -> Stream {
  seconds = flight.age_at_radius(drum.radius - water_level) else panic("water has to come down")
  Stream { flight, seconds, landing: drum.spot_below(flight.in_town(seconds)) }
}

pub type Waterfall { pub readonly streams: List<Stream>, pub readonly basin: Basin }
  claim not @streams.is_empty()
  claim every stream in @streams { @basin.holds(stream.landing) }
  claim every stream in @streams { basin.has_room_for(@basin, stream.landing) }
  claim any stream in @streams { basin.starts_by(@basin, stream.landing) }
  claim any stream in @streams { basin.ends_by(@basin, stream.landing) }

// The streams leave with the middle one's velocity, plus or minus as much as `fan`.
pub fn Waterfall.new(middle: Flight, fan: Vector) -> Waterfall {
  streams = [-1.0, -0.5, 0.0, 0.5, 1.0].map(share => {
    Stream(Flight { ..middle, velocity: middle.velocity + fan * share })
  })

  Waterfall { streams, basin: Basin.around(streams.map(stream => stream.landing)) }
}

pub fn Waterfall.middle_stream(self) -> read Stream { @streams[@streams.size / 2] }

pub fn Waterfall.spout(self) -> Vector { @middle_stream().flight.start }

pub fn Waterfall.drift(self) -> F64 { @middle_stream().flight.drift(@middle_stream().seconds) }
