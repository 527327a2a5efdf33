test "every sketch fits in its frame" {
  for sketch in sketches_of(each(Oddity.all)) {
    (corner, size) = sketch.frame()
    for point in sketch.paths.flat_map(path => path) {
      expect 0.0 < point.x - corner.x < size.x and 0.0 < -point.y - corner.y < size.y
    }
  }
}

test "every path that's captioned as seen from outside is straight" {
  for sketch in sketches_of(each(Oddity.all)).filter(sketch => sketch.caption == "From outside") {
    for path in sketch.paths {
      expect path.all(point => (point - path[0]).cross(path[path.size - 1] - path[0]).abs() < 1e-6)
    }
  }
}
