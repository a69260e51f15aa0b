// The long shadows of the low sun.
import browser
import ./brush { Brush }
import ./camera { Point, at }

// Paints the shadow that these polygons cast on ground of this height.
pub fn paint(brush: Brush, polygons: [List<Point>], ground: F64) {
  brush.pen.begin_path()
  for corners in polygons {
    flat = corners.map(corner => cast(corner, ground))

    // Shapes that wind the same way fill as one, so the shadow is no darker where they overlap.
    brush.outline(if is_clockwise(flat) { flat.reversed() } else { flat })
  }

  brush.fill("rgb(22 16 48 / 0.38)")
}

fn cast(point: Point, ground: F64) -> Point {
  height = max(point.z - ground, 0.0)
  at(point.x + 1.7 * height, point.y + 0.05 * height, ground)
}

fn is_clockwise(corners: [Point]) -> Bool {
  (corners[1] - corners[0]).cross(corners[2] - corners[1]).z < 0.0
}
