// Turns places in the lane into places on the canvas. The camera backs down the lane ahead of the
// bin, so that the tracks stretch away behind it toward the sunrise.

// In meters: x is along the lane, y is to its left, and z is up.
pub data Point { x: F64 = 0.0, y: F64 = 0.0, z: F64 = 0.0 }
pub Point is vector

pub fn at(x: F64, y: F64, z: F64 = 0.0) -> Point { Point { x, y, z } }

pub fn Point.dot(self, other: Point) -> F64 { @x * other.x + @y * other.y + @z * other.z }

pub fn Point.cross(self, other: Point) -> Point {
  at(@y * other.z - @z * other.y, @z * other.x - @x * other.z, @x * other.y - @y * other.x)
}

pub fn Point.length(self) -> F64 { @dot(self).sqrt() }
pub fn Point.toward(self, other: Point, share: F64) -> Point { self + (other - self) * share }

// The camera looks back up the lane, turned about 26 degrees toward the houses.
const forward = Point { x: -0.9, y: 0.436 }
pub const rightward = Point { x: 0.436, y: 0.9 }
const distance = 5.4
const eye_height = 1.85

// Nothing nearer than this is drawn.
const nearest = 0.8

// All but `eye` are in pixels. The bin is kept at `center`, across the canvas.
pub data Camera { eye: Point, width: F64, height: F64, center: F64, horizon: F64, focus: F64 }

pub fn Camera.following(along: F64, width: F64, height: F64) -> Camera {
  focus = min(1.35 * height, 1.15 * width)
  Camera {
    eye: at(along, 0.0, eye_height) - forward * distance,
    width,
    height,
    center: 0.5 * width,
    horizon: min(0.95 * height - 0.45 * focus, 0.37 * height),
    focus,
  }
}

pub fn Camera.depth(self, point: Point) -> F64 { (point - @eye).dot(forward) }
pub fn Camera.sees(self, point: Point) -> Bool { @depth(point) >= nearest }

// How many pixels a meter covers at this point.
pub fn Camera.scale(self, point: Point) -> F64 { @focus / @depth(point) }

pub fn Camera.project(self, point: Point) -> (F64, F64) {
  scale = @scale(point)
  (@center + (point - @eye).dot(rightward) * scale, @horizon + (@eye.z - point.z) * scale)
}

// The part of a polygon that's in front of the camera.
pub fn Camera.clip(self, corners: [Point]) -> List<Point> {
  var kept = List<Point>()
  for i, corner in corners {
    next = corners[(i + 1) % corners.size]
    if @sees(corner) { kept.push(corner) }
    if @sees(corner) != @sees(next) {
      kept.push(corner.toward(next, (nearest - @depth(corner)) / (@depth(next) - @depth(corner))))
    }
  }

  kept
}
