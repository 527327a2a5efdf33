// A basin is never placed by hand. It's built round the spots where its water lands.
import ./ring { Offset, Spot, lap_length }

// The room that's left between the outermost drop and the rim, in millimeters.
pub const margin = 900

// It runs with the spin from `start`, and may lie across the seam of the map.
pub data Basin { start: Spot, width: Int } where 0 <= width <= lap_length + 2 * margin

pub fn Basin.holds(self, spot: Spot) -> Bool { (spot - @start).floor_mod(lap_length) <= @width }

pub fn Basin.middle(self) -> Spot { ring.along(@start, @width / 2) }

pub fn Basin.around(landings: [Spot]) -> Basin {
  require not landings.is_empty()
  claim every landing in landings { result.holds(landing) }

  // It's no wider than it has to be, since water lands one margin from each end.
  claim any landing in landings { (landing - margin - result.start) % lap_length == 0 }
  claim any landing in landings {
    (landing + margin - result.start - result.width) % lap_length == 0
  }

  offsets = landings.map(landing => ring.offset(landings[0], landing))
  first = offsets.min() else panic("there's a landing")
  last = offsets.max() else panic("there's a landing")
  Basin { start: ring.along(landings[0], first - margin), width: last - first + 2 * margin }
}
