// Houses, as solids whose roofs and side walls run back toward the far end.
import ../rules/drum
import ../rules/houses { House, house_depth, storey_height }
import ./easel { Easel }
import ./prop { Prop }

data Paint { lit: Text, shaded: Text }

const walls: List<Paint> = [
  Paint { lit: "#f6c9a0", shaded: "#d6a07c" },
  Paint { lit: "#fff3d9", shaded: "#d9c6a9" },
  Paint { lit: "#9ccbd8", shaded: "#72a2b6" },
  Paint { lit: "#f7d873", shaded: "#d3ab52" },
  Paint { lit: "#f0a39b", shaded: "#c97b7c" },
  Paint { lit: "#d8c4ea", shaded: "#ab97c6" },
  Paint { lit: "#fbe9e0", shaded: "#d4b9b3" },
]

const roofs: List<Paint> = [
  Paint { lit: "#d9654a", shaded: "#b04a3c" },
  Paint { lit: "#c6523f", shaded: "#9c3d36" },
  Paint { lit: "#5c7599", shaded: "#445a7d" },
  Paint { lit: "#e58650", shaded: "#bf6540" },
  Paint { lit: "#3f8f8c", shaded: "#2e6f73" },
]

const doors: List<Text> = ["#2f6f73", "#a8322d", "#3d4f86", "#6b4a38"]

pub fn paint_houses(easel: Easel, row: [House]) {
  // A house that's nearer the eye hides the side wall of the next one.
  eye = easel.lens.eye
  for house in row.sorted_by(house => drum.point_above(house.door, 0.0).dot(eye)) {
    depth = houses.front_depth(house.street)
    prop = easel.stand(drum.angle_of(house.door), depth, 20.0) else continue
    paint_house(prop, house)
  }
}

fn paint_house(prop: Prop, house: House) {
  (wall, roof) = (walls[house.look % walls.size], roofs[house.look % roofs.size])
  (half, eaves) = (house.width / 2.0, house.wall_height())
  prop.face(wall.shaded, (-half, 0.0), (-half, eaves), house_depth)
  prop.face(wall.shaded, (half, eaves), (half, 0.0), house_depth)
  ridge = house.roof_line()
  for i in 1..ridge.size {
    color = if ridge[i].0 <= 0.1 { roof.lit } else { roof.shaded }
    prop.face(color, ridge[i - 1], ridge[i], house_depth)
  }

  prop.box(wall.lit, -half, -0.1, house.width, eaves + 0.2)
  paint_attic(prop, house, ridge, wall, roof)
  paint_windows(prop, house)
  paint_door(prop, house)
}

fn paint_attic(prop: Prop, house: House, ridge: [(F64, F64)], wall: Paint, roof: Paint) {
  eaves = house.wall_height()
  match house.roof {
    :gable => {
      prop.shape(wall.lit, ridge)
      prop.line(roof.shaded, 0.4, ridge)
    }
    :stepped => for step in house.gable_steps() { prop.shape(wall.lit, step) }
    :mansard | :dome => prop.shape(roof.lit, ridge)
  }

  if prop.scale < 3.0 { return }
  prop.disc("#fffaf0", 0.0, eaves + 1.1, 0.58)
  prop.disc("#44597f", 0.0, eaves + 1.1, 0.42)
}

fn paint_windows(prop: Prop, house: House) {
  for storey in 0..house.storeys {
    sill = 1.0 + F64(storey) * storey_height
    for column in -1..=1 {
      if storey == 0 and column == 0 { continue }
      is_lit = (house.look + storey * 2 + column + 1) % 4 == 0
      paint_window(prop, F64(column) * house.width * 0.31, sill, is_lit)
    }
  }
}

fn paint_window(prop: Prop, x: F64, sill: F64, is_lit: Bool) {
  is_close = prop.scale > 7.0
  if is_close { prop.box("#fffaf0", x - 0.6, sill - 0.12, 1.2, 1.64) }
  prop.box(if is_lit { "#ffcf5e" } else { "#44597f" }, x - 0.47, sill, 0.94, 1.4)
  if not is_close { return }
  prop.box("#fffaf0", x - 0.04, sill, 0.08, 1.4)
  prop.box("#fffaf0", x - 0.47, sill + 0.75, 0.94, 0.08)
  if is_lit { prop.box("#d9486b", x - 0.62, sill - 0.3, 1.24, 0.3) }
}

fn paint_door(prop: Prop, house: House) {
  color = doors[house.look % doors.size]
  prop.box(color, -0.65, 0.0, 1.3, 2.0)
  if prop.scale < 4.0 { return }
  prop.disc(color, 0.0, 2.0, 0.65)
  prop.disc("#ffd45e", 0.38, 1.1, 0.09)
  path = [(-0.7, 0.0), (0.7, 0.0)]
  prop.shape("#dccba3", [path[0], path[1], prop.behind(path[1], -4.3), prop.behind(path[0], -4.3)])
}
