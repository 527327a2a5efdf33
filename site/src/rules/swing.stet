// A seat on a single rope, swinging along the axis. The spin pushes it one way as it drops and the
// other way as it climbs, so it traces a figure of eight. It isn't in free fall, so its path is
// worked out from its forces, once, when the page is built.
import ./drum { spin }
import ./ring { Spot }
import ./streets { Street }
import ./vector { Vector }

pub const swing_street: Street = 1
pub const swing_spot: Spot = 315_000

// In meters.
pub const bar_height = 11.5
pub const rope_length = 10.2

// In radians from hanging straight down.
const widest_angle = 0.95

const step = 0.002

// x and y are the cross-section's, for a swing at the bottom of the drum, and z is along the axis.
pub data Point { x: F64 = 0.0, y: F64 = 0.0, z: F64 = 0.0 }
pub Point is vector

pub const pivot = Point { y: bar_height - drum.radius }

// From the top of the swing to the bottom. The rest is this, mirrored.
const descent: List<Point> = steady_descent()

pub const period = 4.0 * step * F64(descent.size - 1)

pub fn Point.length(self) -> F64 { (@x * @x + @y * @y + @z * @z).sqrt() }
pub fn Point.across(self) -> Vector { Vector { x: @x, y: @y } }

pub fn seat_at(seconds: F64) -> Point {
  quarters = seconds.floor_mod(period) / period * 4.0
  side = if 1.0 <= quarters < 3.0 { -1.0 } else { 1.0 }
  half = quarters.floor_mod(2.0)
  point = partway_down(1.0 - (half - 1.0).abs())
  Point { x: if half < 1.0 { point.x } else { -point.x }, y: point.y, z: side * point.z }
}

fn partway_down(share: F64) -> Point {
  steps = share * F64(descent.size - 1)
  i = steps.floor().to_int_clamped(0, descent.size - 2)
  descent[i] + (descent[i + 1] - descent[i]) * (steps - F64(i))
}

// The path repeats only if it crosses the middle right under the bar, so this searches for the
// sideways speed at the top that makes it do so.
fn steady_descent() -> List<Point> {
  var slow = -6.0, fast = 6.0
  for _ in 0..30 {
    speed = (slow + fast) / 2.0
    path = descend(speed)
    if path[path.size - 1].x > 0.0 { fast = speed } else { slow = speed }
  }

  descend(slow)
}

fn descend(sideways_speed: F64) -> List<Point> {
  var seat = pivot + Point { y: -widest_angle.cos(), z: widest_angle.sin() } * rope_length
  var velocity = Point { x: sideways_speed }
  var path: List<Point> = [seat]
  while seat.z > 0.0 {
    outward = Point { x: seat.x, y: seat.y } * (spin * spin)
    coriolis = Point { x: velocity.y, y: -velocity.x } * (2.0 * spin)
    rope = seat + (velocity + (outward + coriolis) * step) * step - pivot
    next = pivot + rope * (rope_length / rope.length())
    velocity = (next - seat) / step
    seat = next
    path.push(seat)
  }

  path
}
