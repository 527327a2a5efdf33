// What each cascade comes out of. Each is built up to wherever its spout is.
import ../rules/drum
import ../rules/waterworks { Cascade }
import ./easel { Easel }
import ./prop { Prop }

pub fn paint_spout(easel: Easel, cascade: Cascade) {
  spout = cascade.waterfall().spout()
  height = drum.height_of(spout)
  prop = easel.stand(drum.angle_to(spout), cascade.depth(), height + 12.0) else return
  match cascade {
    :fountain => paint_pedestal(prop, height)
    :falls => paint_tower(prop, height)
    :windfalls => paint_apple_tree(prop, height)
    :spiral => paint_cistern(prop, height)
    :boomerang => prop.disc("#c9962f", 0.0, height, 0.45)
  }
}

fn paint_pedestal(prop: Prop, height: F64) {
  prop.shadow(1.6)
  prop.box("#c4bcae", -1.2, 0.0, 2.4, 0.4)
  prop.shape("#e9e2d3", [(-0.8, 0.4), (-0.35, height - 0.5), (0.35, height - 0.5), (0.8, 0.4)])
  prop.box("#c9962f", -0.55, height - 0.55, 1.1, 0.22)
  prop.box("#c9962f", -0.2, height - 0.5, 0.4, 0.6)
}

fn paint_tower(prop: Prop, height: F64) {
  top = height + 2.2
  prop.face("#b5917a", (-2.1, 0.0), (-1.5, top), 3.5)
  prop.face("#b5917a", (1.5, top), (2.1, 0.0), 3.5)
  prop.shape("#e6c5a3", [(-2.1, 0.0), (-1.5, top), (1.5, top), (2.1, 0.0)])
  for level in 1..=4 {
    y = F64(level) * 4.2
    half = 2.2 - 0.6 * y / top
    prop.box("#c9a284", -half, y, half * 2.0, 0.3)
    if level < 4 { prop.box("#44597f", -0.3, y + 1.3, 0.6, 1.5) }
  }

  prop.box("#6b4a38", -0.7, 0.0, 1.4, 2.3)
  prop.face("#3f8f8c", (-2.1, top), (0.0, top + 3.4), 3.5)
  prop.face("#2e6f73", (0.0, top + 3.4), (2.1, top), 3.5)
  prop.shape("#4aa5a0", [(-2.1, top), (0.0, top + 3.4), (2.1, top)])
  prop.disc("#c9962f", 0.0, height, 0.95)
  prop.disc("#27496d", 0.0, height, 0.65)
}

fn paint_apple_tree(prop: Prop, height: F64) {
  prop.shadow(3.0)
  prop.shape("#7a5238", [
    (-0.9, 0.0),
    (-0.4, 1.5),
    (-0.35, height),
    (0.35, height),
    (0.4, 1.5),
    (0.9, 0.0),
  ])
  for (x, y, size) in [(-3.0, 2.0, 2.7), (3.0, 2.0, 2.7), (0.0, 3.6, 3.6)] {
    prop.disc("#2f7a44", x, height + y, size)
    prop.disc("#4c9e50", x - 0.3, height + y + 0.5, size * 0.75)
  }

  for i in 0..14 {
    prop.disc(
      "#e2352a",
      4.4 * (F64(i) * 2.4).sin(),
      height + 2.6 + 1.8 * (F64(i) * 4.1).cos(),
      0.34,
    )
  }
}

// It hangs behind the spoke, high above the street.
fn paint_cistern(prop: Prop, height: F64) {
  prop.box("#c9962f", -0.4, height - 0.2, 0.8, 1.2)
  prop.disc("#2e6f73", 0.0, height + 2.6, 2.2)
  prop.disc("#4aa5a0", -0.2, height + 2.8, 1.8)
  prop.box("#c9962f", -2.2, height + 2.4, 4.4, 0.4)
}
