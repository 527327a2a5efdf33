// A throw that's being aimed, by a drag or by the keys.
import ./camera { Camera }
import ./vector { Vector }

// A throw gains a meter a second for each few pixels of drag, up to a limit.
const pixels_for_speed = 8.0
const hardest_throw = 32.0

// How many meters a second a key adds to a throw.
const nudge_speed = 2.0

// The pixels that a drag has gone across and up the screen.
pub data Aim { drag: Vector = Vector {} }

pub fn Aim.dragged(self, pixels: Vector) -> Aim { Aim { drag: @drag + pixels } }

// A key that's held stops at the hardest throw, so that the next key shows at once.
pub fn Aim.nudged(self, direction: Vector) -> Aim {
  drag = @drag + direction * (nudge_speed * pixels_for_speed)
  Aim { drag: drag.limited_to(hardest_throw * pixels_for_speed) }
}

// The push that it gives an apple, in the town's axes.
pub fn Aim.push(self, camera: Camera) -> Vector {
  (@drag / pixels_for_speed).limited_to(hardest_throw).turned(camera.down)
}
