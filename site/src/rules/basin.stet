// A basin is never placed by hand. It's built round the spots where its water lands.
import ./ring { Offset, Spot, lap_length }

// The room that's left between the outermost drop and the rim, in millimeters.
pub const margin = 900

// It runs with the spin from `start`, and may lie across the seam of the map.
pub data Basin { start: Spot, width: Int } where 0 <= width <= lap_length + 2 * margin

pub fn Basin.holds(self, spot: Spot) -> Bool {
  // The spot is between its ends, either before the seam or after it.
  claim result == (@start <= spot <= @start + @width or spot + 360_000 <= @start + @width)

  (spot - @start).floor_mod(lap_length) <= @width
}

// Water that lands here is 90 cm or more inside each end.
pub spec fn has_room_for(basin: Basin, landing: Spot) -> Bool {
  900 <= (landing - basin.start).floor_mod(360_000) <= basin.width - 900 or basin.width >= 360_000
}

pub spec fn starts_by(basin: Basin, landing: Spot) -> Bool {
  (landing - 900 - basin.start) % 360_000 == 0
}

pub spec fn ends_by(basin: Basin, landing: Spot) -> Bool {
  (landing + 900 - basin.start - basin.width) % 360_000 == 0
}

pub fn Basin.middle(self) -> Spot { ring.along(@start, @width / 2) }

pub fn Basin.around(landings: [Spot]) -> Basin {
  require not landings.is_empty()
  claim every landing in landings { result.holds(landing) and has_room_for(result, landing) }

  // It's no wider than it has to be, since water lands 90 cm from each end.
  claim any landing in landings { starts_by(result, landing) }
  claim any landing in landings { ends_by(result, landing) }

  offsets = landings.map(landing => ring.offset(landings[0], landing))
  first = offsets.min() else panic("there's a landing")
  last = offsets.max() else panic("there's a landing")
  Basin { start: ring.along(landings[0], first - margin), width: last - first + 2 * margin }
}
