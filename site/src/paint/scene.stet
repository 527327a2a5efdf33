// The whole picture, painted from the far end of the drum toward the eye.
import browser
import ../rules/drum
import ../rules/games { games_street }
import ../rules/houses { House }
import ../rules/streets { Street, meters_between_streets, street_count }
import ../rules/swing { swing_street }
import ../rules/visit { Visit }
import ../rules/waterworks { Cascade }
import ./apples
import ./buildings
import ./easel { Easel }
import ./jumps
import ./land { strip_back, strip_front }
import ./people
import ./pins
import ./playground
import ./space
import ./spokes
import ./trails
import ./trees
import ./water

const field_rows = 5

pub fn paint(easel: Easel, visit: Visit, hovered: House?) {
  easel.pen.line_cap = :round
  easel.pen.line_join = :round
  turned = drum.spin * visit.seconds
  space.paint_stars(easel, turned)
  space.paint_far_end(easel)
  paint_country(easel, visit)
  space.paint_window(easel, turned)
  for street in reverse 0..street_count { paint_street(easel, street, visit) }
  space.paint_hull(easel)
  for cascade in Cascade.all { trails.paint_tracers(easel, cascade, visit) }
  paint_foreground(easel, visit)
  if hovered is some(house) { pins.paint_pin(easel, house, "#2f2a3a") }
  if visit.progress.pin is some(pin) { pins.paint_pin(easel, pin.house, "#c2402a") }
}

// The visitor and her apples go over the hull, so that an apple that has just landed isn't hidden.
fn paint_foreground(easel: Easel, visit: Visit) {
  street = visit.visitor.place.nearest_street()
  trails.paint_falls(easel, street, visit)
  jumps.paint_mark(easel, visit)
  apples.paint_aim(easel, visit)
  people.paint_visitor(easel, visit)
  apples.paint_apples(easel, street, visit)
}

fn paint_country(easel: Easel, visit: Visit) {
  town_edge = streets.road_depth(street_count - 1) + strip_back
  row_depth = (space.far_end - town_edge) / F64(field_rows)
  for row in reverse 0..field_rows {
    near = town_edge + F64(row) * row_depth
    land.paint_fields(easel, row, near, near + row_depth)
    trees.paint_hedgerow(easel, row, near)
    paint_haze(easel, near, 0.07, visit)
  }
}

fn paint_street(easel: Easel, street: Street, visit: Visit) {
  depth = streets.road_depth(street)
  if depth + strip_back <= easel.lens.cut_depth() { return }
  land.paint_strip(easel, street)
  lanes_end = if street == street_count - 1 { 0.0 } else { strip_back + 0.3 }
  land.paint_lanes(easel, depth + strip_front, depth + lanes_end)
  trees.paint_gardens(easel, street, depth)
  buildings.paint_houses(easel, houses.houses[street])
  ahead = ((depth - easel.lens.depth) / meters_between_streets).clamp(0.0, 1.0)
  paint_haze(easel, depth + strip_front, 0.11 * visit.view.camera.stillness * (1.0 - ahead), visit)
  paint_sights(easel, street, visit)
  if street != visit.visitor.place.nearest_street() {
    trails.paint_falls(easel, street, visit)
    apples.paint_apples(easel, street, visit)
  }

  paint_haze(easel, depth + strip_front, (0.15 - 0.04 * visit.view.camera.stillness) * ahead, visit)
}

fn paint_sights(easel: Easel, street: Street, visit: Visit) {
  if street == swing_street { playground.paint_swings(easel, visit.seconds) }
  for cascade in Cascade.all {
    if cascade.street == street { water.paint_cascade(easel, cascade, visit) }
  }

  if street == games_street { playground.paint_catch(easel, visit) }
  people.paint_townsfolk(easel, street, visit.seconds)
  spokes.paint_spoke(
    easel,
    street,
    visit.empty_lift() else visit.visitor.place,
    people.lift_size(easel, visit),
  )
  if street == games_street { playground.paint_moon(easel, visit) }
}

// A veil over all that lies beyond this depth. From outside it's dusk, so that trails stand out.
fn paint_haze(easel: Easel, depth: F64, opacity: F64, visit: Visit) {
  if opacity < 0.002 { return }
  dusk = visit.view.camera.stillness
  (red, green, blue) = (222.0 - 202.0 * dusk, 238.0 - 208.0 * dusk, 246.0 - 176.0 * dusk)
  easel.use_pixels(opacity: opacity * (1.0 + 2.0 * dusk))
  easel.band("rgb({red} {green} {blue})", 0.0, drum.radius, max(depth, easel.lens.cut_depth()))
}
