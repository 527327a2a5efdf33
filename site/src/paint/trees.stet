// Trees in the gardens, on the greens and out in the fields.
import math { tau }
import random
import ../rules/drum
import ../rules/houses
import ../rules/ring { block_count }
import ../rules/streets { Street, street_count }
import ../rules/swing
import ./easel { Easel }
import ./prop { Prop }

// `depth` is from the middle of the tree's street, or from the near edge of its field.
data Tree { angle: F64, depth: F64, size: F64, kind: Int }

const leaves: List<(Text, Text)> = [
  ("#3f8a4d", "#5aa65a"), ("#2f7450", "#46905c"), ("#5c9c42", "#82bb55"),
  ("#3f8a4d", "#5aa65a"), ("#e592b0", "#f7bccd"), ("#d99a3c", "#efbd55"),
]

const gardens: List<List<Tree>> = List.filled_by(street_count, street => plant_street(street))
const woods: List<Tree> = plant_woods()

fn plant_street(street: Street) -> List<Tree> {
  var dice = random.new(street), trees = List<Tree>()
  for block in 0..block_count {
    if street == swing.swing_street and block == ring.block_at(swing.swing_spot) { continue }
    nearest = if houses.is_green(street, block) { 12.0 } else { 15.5 }
    for _ in 0..3 {
      along = drum.meters(ring.middle_of(block)) + 22.0 * (dice.float() - 0.5)
      depth = nearest + (25.0 - nearest) * dice.float()
      size = 1.7 + dice.float()
      trees.push(Tree { angle: along / drum.radius, depth, size, kind: dice.below(leaves.size) })
    }
  }

  trees.sorted_by(tree => -tree.depth)
}

fn plant_woods() -> List<Tree> {
  var dice = random.new(99)
  List.filled_by(26, _ => {
    Tree { angle: tau * dice.float(), depth: 0.0, size: 2.0 + dice.float(), kind: dice.below(3) }
  })
}

pub fn paint_gardens(easel: Easel, street: Street, depth: F64) {
  for tree in gardens[street] {
    prop = easel.stand(tree.angle, depth + tree.depth, 9.0) else continue
    paint_tree(prop, tree)
  }
}

// Every hedgerow has the same trees, turned by a different angle.
pub fn paint_hedgerow(easel: Easel, row: Int, depth: F64) {
  for tree in woods {
    prop = easel.stand(tree.angle + F64(row), depth, 9.0) else continue
    paint_tree(prop, tree)
  }
}

fn paint_tree(prop: Prop, tree: Tree) {
  (dark, light) = leaves[tree.kind]
  size = tree.size
  prop.box("#6b4a38", -0.12 * size, 0.0, 0.24 * size, size * 1.5)
  if tree.kind == 1 {
    prop.shape(dark, [(-0.8 * size, 0.6 * size), (0.0, 3.4 * size), (0.8 * size, 0.6 * size)])
    return
  }

  prop.disc(dark, 0.0, size * 1.8, size)
  if prop.scale > 3.0 { prop.disc(light, -0.18 * size, size * 2.05, size * 0.68) }
}
