// The camera always looks along the axis. It follows the visitor round, or stands still outside.
import ./drum
import ./place { Place, hub_height }
import ./visitor { Visitor }

pub type Viewpoint = inside | outside

// 0 shows the street, 1 shows the whole drum, and less than 0 is a close-up.
pub const closest_zoom = -0.5

const seconds_to_switch = 1.2

// Half a turn at the hub is slow enough to watch.
const lift_turn_rate = 2.5
const street_turn_rate = 7.0

pub data Camera {
  // The angles in town that are at the bottom of the screen, and under the visitor's feet.
  down: F64,
  upright: F64,
  // In meters along the axis, and as a share of the way up to the hub.
  depth: F64 = 0.0,
  rise: F64 = 0.0,
  zoom: F64 = 0.0,
  // This is 0 while the camera turns with the town, and 1 while it's at rest among the stars.
  stillness: F64 = 0.0,
}

pub fn Camera.on(place: Place) -> Camera {
  Camera { down: drum.angle_of(place.spot), upright: drum.angle_of(place.spot) }
}

// Where she is, in the camera's own terms, and how quickly it turns to keep her upright.
pub type Subject { angle: F64, depth: F64, rise: F64, turn_rate: F64 }

pub fn Subject.new(visitor: Visitor, now: F64) -> Subject {
  place = visitor.place
  (rise, turn_rate) = if visitor.is_in_air() {
    // As she passes close to the axis, "down" swings round at once, so there it hardly follows.
    outward = visitor.hands(now).length() / drum.meters(hub_height)
    (1.0 - outward, street_turn_rate * outward.sqrt())
  } else {
    (
      F64(place.height) / F64(hub_height),
      if place.is_in_lift() { lift_turn_rate } else { street_turn_rate },
    )
  }

  Subject {
    angle: drum.angle_of(visitor.spot_below(now)),
    depth: drum.meters(place.depth),
    rise,
    turn_rate,
  }
}

// Eases toward what it should show.
pub fn Camera.follow(edit self, subject: Subject, viewpoint: Viewpoint, zoom: F64, seconds: F64) {
  change = seconds / seconds_to_switch
  @stillness = (@stillness + if viewpoint == :outside { change } else { -change }).clamp(0.0, 1.0)

  @upright += drum.shortest(subject.angle - @upright) * share(seconds, subject.turn_rate)
  grip = (1.0 - @stillness).powi(3)
  @down += drum.shortest(@upright - @down) * grip * share(seconds, 12.0)

  @depth += (subject.depth - @depth) * share(seconds, 8.0)
  @rise += (subject.rise - @rise) * share(seconds, 8.0)

  // The higher she rides, the more of the drum she needs to see.
  wanted = if viewpoint == :outside { 1.0 } else { (zoom + @rise).clamp(closest_zoom, 1.0) }
  @zoom += (wanted - @zoom) * share(seconds, 4.0)
}

// Goes straight to her, since easing across the whole town would spin the picture and lose her.
// From outside it doesn't turn, and the zoom still eases.
pub fn Camera.cut_to(edit self, subject: Subject, viewpoint: Viewpoint) {
  @upright = subject.angle
  if viewpoint == :inside { @down = subject.angle }
  @depth = subject.depth
  @rise = subject.rise
}

// The town turns under a camera that's at rest.
pub fn Camera.let_town_turn(edit self, seconds: F64) { @down -= drum.spin * seconds * @stillness }

// How much of a gap closes in this time, so that easing is the same at any frame rate.
fn share(seconds: F64, rate: F64) -> F64 { 1.0 - (-rate * seconds).exp() }
