// The pins on the house that she's looking for, and on the one under the pointer.
import browser
import ../rules/doorsteps
import ../rules/drum
import ../rules/houses { House }
import ../rules/vector { Vector }
import ./easel { Easel }

pub fn paint_pin(easel: Easel, house: House, color: Str) {
  depth = houses.front_depth(house.street)
  if depth <= easel.lens.cut_depth() { return }
  middle = easel.lens.project(drum.point_above(house.door, house.height() / 2.0), depth)
  size = (house.height() / 2.0 + 1.5) * easel.lens.scale_at(depth)
  easel.use_pixels()
  easel.stroke("#fffaf0", 6.0, () => easel.trace_dot(middle, size))
  easel.stroke(color, 3.0, () => easel.trace_dot(middle, size))
  paint_label(easel, doorsteps.name_of(house), middle + Vector { y: size + 14.0 }, color)
}

// A label is kept on the screen, so that it shows which way to look.
pub fn paint_label(easel: Easel, text: Str, wanted: Vector, color: Str) {
  (pen, lens) = (easel.pen, easel.lens)
  pen.font = "600 13px system-ui, sans-serif"
  pen.text_align = :center
  half = F64(text.size) * 3.5
  x = max(min(wanted.x, lens.width - half - 16.0), half + 16.0)
  y = max(min(wanted.y, lens.height - 16.0), 16.0)
  easel.stroke(color, 24.0, () => {
    pen.move_to(x - half, y)
    pen.line_to(x + half, y)
  })

  pen.fill_style = "#fff"
  pen.fill_text(text, x, y + 4.5)
}
