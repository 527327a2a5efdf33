// The ground: the streets and lanes of the town, and the fields beyond it.
import math { tau }
import ../rules/drum
import ../rules/ring { block_count, block_length }
import ../rules/streets { Street }
import ./easel { Easel }

const crops: List<Text> = [
  "#8fbf5f", "#e3c565", "#6fa857", "#c9d36a", "#b08fc9", "#7fb562", "#d9a95b",
]

// Each street's share of the ground, in meters from the middle of its road.
pub const strip_front = -4.0
pub const strip_back = 26.0

pub fn paint_strip(easel: Easel, street: Street) {
  depth = streets.road_depth(street)
  easel.use_pixels()
  easel.ground("#84b85f", depth + strip_front, depth + strip_back + 0.3)
  for block in 0..block_count {
    (from, to) = (corner_angle(block, 3.5), corner_angle(block + 1, -3.5))
    crop = crops[(block * 3 + street) % crops.size]
    easel.ground(crop, depth + 16.5, depth + 23.5, from: from, to: to)
  }

  easel.ground("#c9b892", depth - 2.3, depth + 2.3)
  easel.ground("#ecdfbd", depth - 1.9, depth + 1.9)
}

pub fn paint_lanes(easel: Easel, near: F64, far: F64) {
  easel.fill("#ecdfbd", () => {
    for block in 0..block_count {
      easel.trace_ground(near, far, from: corner_angle(block, -1.5), to: corner_angle(block, 1.5))
    }
  })
}

fn corner_angle(block: Int, meters_past: F64) -> F64 {
  (drum.meters(block * block_length) + meters_past) / drum.radius
}

// One ring of the patchwork. Each is cut at different angles, so that the hedges don't line up.
pub fn paint_fields(easel: Easel, row: Int, near: F64, far: F64) {
  easel.use_pixels()
  easel.ground("#4f8a50", near, far + 0.5)
  if row == 1 { return easel.ground("#5fb4dc", near + 2.0, far - 2.0) }
  count = 13 + row * 2
  for i in 0..count {
    from = tau * F64(i) / F64(count) + F64(row)
    crop = crops[(i * i + i * 2 + row * 3) % crops.size]
    easel.ground(crop, near + 1.0, far - 1.0, from: from, to: from + tau / F64(count) - 0.02)
  }
}
