// The town's waterfalls and fountains. Only their spouts are placed here, since each basin follows
// from its water.
import ./drum { point_above }
import ./flight { Flight }
import ./streets { Street }
import ./vector { Vector }
import ./waterfall { Waterfall }
import ./ring { Spot }

// The water runs this many meters behind the middle of the road.
pub const water_setback = 4.4

// The orchard's tree lets go of an apple this often.
pub const seconds_between_windfalls = 0.5

// The orchard's windfalls are apples, but they find their basket in the same way.
pub table Cascade | street: Street {
  fountain        | 0
  falls           | 0
  windfalls       | 1
  spiral          | 2
  boomerang       | 4
}

const waterfalls: List<Waterfall> = Cascade.all.map(cascade => build(cascade))

// No basin catches its water just by being long.
claim every waterfall in waterfalls { waterfall.basin.width < 8_000 }

pub fn Cascade.waterfall(self) -> read Waterfall { waterfalls[Int(self)] }
pub fn Cascade.depth(self) -> F64 { streets.road_depth(@street) + water_setback }

fn build(cascade: Cascade) -> Waterfall {
  match cascade {
    :fountain => spout(36_000, 1.8, 16.2, Vector { x: 0.3, y: 0.45 })
    :falls => spout(354_000, 20.0, 0.0, Vector { x: 0.32 })
    :windfalls => spout(50_000, 12.0, 0.0, Vector { x: 0.08 })
    :spiral => spout(streets.spoke_foot(2), 46.25, 0.0, Vector { x: 0.04 })
    :boomerang => {
      nozzle = point_above(45_000, 0.7)
      Waterfall(Flight.aimed(nozzle, nozzle, 3.6), Vector { y: 0.5 }.turned(drum.angle_to(nozzle)))
    }
  }
}

// A spout that sends its water straight up at `speed`. In `fan`, x is spinward and y is up.
fn spout(spot: Spot, height: F64, speed: F64, fan: Vector) -> Waterfall {
  angle = drum.angle_of(spot)
  push = Vector { y: speed }.turned(angle)
  Waterfall(Flight.thrown(point_above(spot, height), push: push), fan.turned(angle))
}
