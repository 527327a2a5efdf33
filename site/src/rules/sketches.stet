// The drawings in the guidebook, which are traced from the town's own flights.
import math { pi, tau }
import ./drum
import ./flight { Flight }
import ./games
import ./jump { Jump }
import ./oddity { Oddity }
import ./place { Place, hand_height }
import ./streets
import ./swing
import ./vector { Vector }
import ./waterworks { Cascade }

// Each path starts with a dot. The ground is the circle round the origin, if it's shown.
pub data Sketch { caption: Text, paths: List<List<Vector>>, shows_ground: Bool = true }

const pieces = 48

pub fn sketches_of(oddity: Oddity) -> List<Sketch> {
  match oddity {
    :fountain => both_views([water_of(:fountain)])
    :falls => both_views([water_of(:falls)])
    :windfalls => both_views([water_of(:windfalls)])
    :spiral => both_views([water_of(:spiral)])
    :boomerang => both_views([water_of(:boomerang)])
    :ball_game => both_views(games.throws.map(flight => (flight, games.throw_seconds)))
    :moon => both_views([(games.moon_from(0.0), drum.seconds_per_turn)])
    :hub => both_views([apple_from(Vector {}, Vector { y: -4.0 })])
    :straight_line => both_views([apple_from(drum.point_at(0.0, hand_height), Vector { y: 16.0 })])
    :faithful_apple => both_views([jump_from(Place { spot: 0 })]).map(with_apple_halfway)
    :short_cut => both_views([jump_from(Place { spot: streets.spoke_foot(0), height: 44_000 })])
    :swings => [Sketch { caption: "From above", paths: [trace(swing_track)], shows_ground: false }]
    :lap => [Sketch { caption: "Straight on", paths: [walk(tau)] }]
    :house_overhead => [
      Sketch { caption: "By the street", paths: [walk(pi)] },
      Sketch { caption: "By a spoke", paths: [[drum.point_at(0.0, 0.0), drum.point_at(pi, 0.0)]] },
    ]
  }
}

fn water_of(cascade: Cascade) -> (Flight, F64) {
  stream = cascade.waterfall().middle_stream()
  (stream.flight, stream.seconds)
}

fn apple_from(hand: Vector, push: Vector) -> (Flight, F64) {
  flight = Flight.thrown(hand, push: push)
  (flight, flight.age_at_radius(drum.radius) else panic("an apple that's pushed comes down"))
}

fn jump_from(place: Place) -> (Flight, F64) {
  jump = Jump.off(place, (0, 0), 0.0) else panic("she isn't in a lane")
  (jump.fall.flight, jump.seconds())
}

// A dropped apple's path is just the rest of hers.
fn with_apple_halfway(sketch: Sketch) -> Sketch {
  Sketch { ..sketch, paths: [sketch.paths[0], sketch.paths[0][pieces / 2..]] }
}

// The drawings are turned so that the first flight starts at the bottom of the drum.
fn both_views(flights: [(Flight, F64)]) -> List<Sketch> {
  start = flights[0].0.start
  turn = if start.length() == 0.0 { 0.0 } else { -drum.angle_to(start) }
  curves =
    flights.map(((flight, time)) => trace(share => flight.in_town(share * time).turned(turn)))
  lines = flights.map(((flight, time)) => trace(share => flight.outside(share * time).turned(turn)))
  [Sketch { caption: "In town", paths: curves }, Sketch { caption: "From outside", paths: lines }]
}

fn swing_track(share: F64) -> Vector {
  seat = swing.seat_at(share * swing.period)
  Vector { x: seat.z, y: seat.x }
}

fn walk(angle: F64) -> List<Vector> { trace(share => drum.point_at(share * angle, 7.0)) }

fn trace(point_at: fn(F64) -> Vector) -> List<Vector> {
  List.filled_by(pieces + 1, i => point_at(F64(i) / F64(pieces)))
}

// The corner and the size of a 3 by 2 frame that has room for the paths, with y pointing down. A
// sketch that spans much of the drum shows all of it.
pub fn Sketch.frame(self) -> (Vector, Vector) {
  points = @paths.flat_map(path => path)
  low = Vector { x: least(points, p => p.x), y: least(points, p => -p.y) }
  high = Vector { x: -least(points, p => -p.x), y: -least(points, p => p.y) }
  height = max(high.y - low.y, (high.x - low.x) / 1.5) * 1.4
  is_whole = @shows_ground and not 1.0 < height < 1.3 * drum.radius
  size = Vector { x: 1.5, y: 1.0 } * if is_whole { 2.2 * drum.radius } else { height }
  middle = if is_whole { Vector {} } else { (low + high) / 2.0 }
  (middle - size / 2.0, size)
}

fn least(points: [Vector], measure: fn(Vector) -> F64) -> F64 {
  points.map(point => measure(point)).min() else panic("a sketch has points")
}
