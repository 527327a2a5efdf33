// People are drawn larger than life, as in a picture book, so that they show from across the drum.
import ../rules/drum
import ../rules/place { hand_height, hub_height }
import ../rules/streets { Street }
import ../rules/vector { Vector }
import ../rules/visit { Visit }
import ./easel { Easel }
import ./prop { Prop }

pub data Outfit { coat: Text, skin: Text, hair: Text }

// `facing` is 1 with the spin, -1 against it and 0 toward the eye. `stride` swings the limbs.
pub data Pose { facing: F64 = 0.0, stride: F64 = 0.0, arms_out: F64 = 0.0 }

// At the hub, each meter of her takes at least this many pixels.
const hub_scale = 12.0

// She floats this far off the axis, so that an apple that hangs there is just under her hand.
const hub_offset = Vector { x: -0.95, y: 0.15 }

// In a jump she floats as she does at the hub, once she's this many seconds in and meters up.
const seconds_to_float = 0.5
const height_to_float = 6.0

pub const visitor_color = "#e2432f"

const visitor_outfit = Outfit { coat: visitor_color, skin: "#b9794f", hair: "#3a2620" }

const coats: List<Text> = ["#3d6fc2", "#f2a23a", "#2f8f7f", "#8a56b8", "#4a5568"]
const skins: List<Text> = ["#f2c9a5", "#8a5636", "#d9a273", "#5f3b28"]
const hairs: List<Text> = ["#3a2620", "#1f1a24", "#b5652e"]

pub fn outfit(person: Int) -> Outfit {
  Outfit {
    coat: coats[person % coats.size],
    skin: skins[person % skins.size],
    hair: hairs[person % hairs.size],
  }
}

// A few neighbors on each street, going round and round at their own speeds.
pub fn paint_townsfolk(easel: Easel, street: Street, seconds: F64) {
  depth = streets.road_depth(street) + 1.3
  for i in 0..6 {
    facing = if i % 2 == 0 { 1.0 } else { -1.0 }
    along = F64(i * 62 + street * 23 + 38) + facing * (1.1 + 0.1 * F64(i)) * seconds
    prop = easel.stand(along / drum.radius, depth, 3.0) else continue
    paint_person(prop, outfit(street + i), Pose {
      facing,
      stride: 0.6 * (seconds * 4.5 + F64(i)).sin(),
    })
  }
}

pub fn paint_person(prop: Prop, clothes: Outfit, pose: Pose) {
  for side in [-1.0, 1.0] {
    foot = side * (0.16 * (1.0 - pose.facing.abs()) + 0.45 * pose.stride + 0.2 * pose.arms_out)
    prop.line("#34304a", 0.2, [(side * 0.1, 0.9), (foot, 0.1)])
    hand = side * (0.5 - 0.3 * pose.facing.abs() - 0.5 * pose.stride + 0.45 * pose.arms_out)
    prop.line(clothes.coat, 0.18, [(side * 0.15, 1.62), (hand, 1.05 + 0.75 * pose.arms_out)])
  }

  prop.shape(clothes.coat, [(-0.44, 0.7), (-0.22, 1.76), (0.22, 1.76), (0.44, 0.7)])
  prop.disc(clothes.hair, -0.06 * pose.facing, 2.07, 0.36)
  prop.disc(clothes.skin, 0.08 * pose.facing, 2.0, 0.28)
}

pub fn paint_visitor(easel: Easel, visit: Visit) {
  place = visit.visitor.place
  is_on_ground = not place.is_in_lift() and not visit.visitor.is_in_air()
  depth = max(drum.meters(place.depth), easel.lens.cut_depth() + 2.0)

  // Off the ground she turns about the place where she lets go of an apple, which at the hub is the
  // axis.
  angle = if is_on_ground { drum.angle_of(place.spot) } else { visit.view.camera.upright }
  hands = visit.visitor.hands(visit.seconds)
  size = enlargement(easel, floating(visit))
  to_feet = (hub_offset * floating(visit) - Vector { y: hand_height }).turned(angle) * size
  prop = easel.hang(hands + to_feet, angle, depth, 4.0 * size) else return
  prop.enlarge(size)
  pose = visitor_pose(visit)
  if visit.view.camera.zoom > 0.4 and not place.is_in_lift() { paint_halo(prop, visit) }
  if is_on_ground { prop.shadow(0.8) }
  paint_person(prop, visitor_outfit, pose)
  prop.oval("#ffd45e", 0.0, 2.3, 0.66, 0.11)
  prop.oval("#ffd45e", 0.0, 2.4, 0.32, 0.24)
  prop.box(visitor_color, -0.32, 2.34, 0.64, 0.08)
}

// How many times her usual size she's painted. The whole drum shows at the hub, so she grows as she
// nears it.
fn enlargement(easel: Easel, share: F64) -> F64 {
  1.0 + max(hub_scale / easel.lens.scale - 1.0, 0.0) * share
}

pub fn lift_size(easel: Easel, visit: Visit) -> F64 {
  rise =
    visit.empty_lift().map(lift => F64(lift.height) / F64(hub_height)) else visit.view.camera.rise
  enlargement(easel, nearness_to_hub(rise))
}

// This is 1 at the hub, and fades quickly below it.
fn nearness_to_hub(rise: F64) -> F64 { rise.powi(6) }

fn floating(visit: Visit) -> F64 {
  near_hub = nearness_to_hub(visit.view.camera.rise)
  fall = visit.visitor.jump?.fall else return near_hub
  height = drum.height_of(fall.position(visit.seconds)) - hand_height
  min(fall.age(visit.seconds) / seconds_to_float, height / height_to_float).clamp(near_hub, 1.0)
}

// She's only a few pixels tall when the whole drum shows, unless she's floating.
fn paint_halo(prop: Prop, visit: Visit) {
  opacity = (visit.view.camera.zoom - 0.4) / 0.6 * (1.0 - floating(visit))
  prop.disc("rgb(226 67 47 / {opacity})", 0.0, hand_height, 2.5)
  prop.disc("rgb(255 250 235 / {opacity})", 0.0, hand_height, 2.1)
}

fn visitor_pose(visit: Visit) -> Pose {
  visitor = visit.visitor
  if visitor.place.is_in_lift() or visitor.is_in_air() {
    arms_out = floating(visit)
    return Pose { stride: arms_out * 0.3 * (visit.seconds * 1.3).sin(), arms_out }
  }

  if visitor.errand == :resting { return Pose {} }
  (along, _) = visitor.speeds()
  reach = if visitor.place.is_in_lane() { 0.25 } else { 1.0 }
  Pose { facing: F64(along.clamp(-1, 1)), stride: reach * (visit.seconds * 13.0).sin() }
}
