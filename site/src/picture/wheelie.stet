// A wheelie bin, in any pose.
import browser
import ../rules/bin { half_track, wheel_radius }
import ./brush { Brush, ring }
import ./camera { Point, at }
import ./pose { Pose, handle }

// A slice through the bin, at a height in its own frame. Its back is the side with the handle.
data Slice { height: F64, back: F64, front: F64, half_width: F64 }

const base = Slice { height: -0.08, back: 0.0, front: -0.4, half_width: 0.2 }
const shoulder = Slice { height: 0.88, back: 0.02, front: -0.53, half_width: 0.255 }
const collar = Slice { height: 0.88, back: 0.03, front: -0.55, half_width: 0.275 }
const mouth = Slice { ..collar, height: 0.98 }
const hollow = Slice { ..shoulder, height: 0.98, back: 0.0 }
const lid_top = Slice { height: 1.04, back: 0.0, front: -0.52, half_width: 0.245 }

// The light comes from the sky behind the bin.
const light = Point { x: -0.3, y: -0.45, z: 0.84 }

pub data Paintwork { hue: F64, saturation: F64, lightness: F64 }

pub const green = Paintwork { hue: 152.0, saturation: 48.0, lightness: 38.0 }
const gloom = Paintwork { hue: 170.0, saturation: 40.0, lightness: 9.0 }
const yellow = Paintwork { hue: 42.0, saturation: 88.0, lightness: 57.0 }

// The corners go counterclockwise, as seen from above.
fn Slice.corners(self, pose: Pose) -> List<Point> {
  [(@back, -1.0), (@back, 1.0), (@front, 1.0), (@front, -1.0)].map(
    ((x, y)) => pose.place(at(x, y * @half_width, @height))
  )
}

// `opening` is the lid's angle, in radians.
fn lid_pose(pose: Pose, opening: F64) -> Pose {
  pose.hinged(at(mouth.back, 0.0, mouth.height), opening)
}

pub fn lid_corners(pose: Pose, opening: F64) -> List<Point> {
  lid = lid_pose(pose, opening)
  mouth.corners(lid) + lid_top.corners(lid)
}

pub fn paint(brush: Brush, pose: Pose, opening: F64 = 0.0, paintwork: Paintwork = green) {
  near = if (brush.camera.eye - pose.origin).dot(pose.y) > 0.0 { 1.0 } else { -1.0 }
  paint_wheel(brush, pose, -near)
  paint_block(brush, base.corners(pose), shoulder.corners(pose), paintwork)
  paint_block(brush, collar.corners(pose), mouth.corners(pose), paintwork)
  brush.stick(pose.place(at(0.0, -0.2)), pose.place(at(0.0, 0.2)), 0.025, "#22303a")
  paint_face(brush, hollow.corners(pose), gloom)
  lid = lid_pose(pose, opening)
  paint_block(brush, mouth.corners(lid), lid_top.corners(lid), yellow)
  paint_wheel(brush, pose, near)
  paint_handle(brush, pose)
}

// A solid with four sides, between two slices.
fn paint_block(brush: Brush, bottom: [Point], top: [Point], paintwork: Paintwork) {
  paint_face(brush, bottom.reversed(), paintwork)
  paint_face(brush, top, paintwork)
  for i in 0..4 {
    next = (i + 1) % 4
    paint_face(brush, [bottom[i], bottom[next], top[next], top[i]], paintwork)
  }
}

// Paints a face only if it's turned toward the camera.
fn paint_face(brush: Brush, corners: [Point], paintwork: Paintwork) {
  outward = (corners[1] - corners[0]).cross(corners[2] - corners[1])
  if outward.dot(brush.camera.eye - corners[0]) <= 0.0 { return }
  lightness = paintwork.lightness * (0.92 + 0.34 * outward.dot(light) / outward.length())
  brush.polygon(corners, "hsl({paintwork.hue} {paintwork.saturation}% {lightness}%)")
}

// `side` is 1 for the left wheel, and -1 for the right.
fn paint_wheel(brush: Brush, pose: Pose, side: F64) {
  hub = pose.place(at(0.0, side * half_track))
  toward_camera = pose.y * (brush.camera.eye - hub).dot(pose.y).sign()
  brush.stick(pose.place(at(0.0, side * 0.2)), hub, 0.025, "#22303a")
  for layer in -3..=3 {
    center = hub + toward_camera * (0.01 * F64(layer))
    color = if layer == 3 { "#2c2a3a" } else { "#14121f" }
    brush.polygon(ring(center, pose.x * wheel_radius, pose.z * wheel_radius), color)
  }

  face = hub + toward_camera * 0.03
  brush.polygon(ring(face, pose.x * 0.07, pose.z * 0.07), "#b9b2c6")
  angle = -hub.x / wheel_radius
  spoke = (pose.x * angle.cos() + pose.z * angle.sin()) * 0.055
  brush.stick(face - spoke, face + spoke, 0.016, "#2c2a3a")
}

fn paint_handle(brush: Brush, pose: Pose) {
  ends = [-0.19, 0.19].map(y => handle + at(0.0, y))
  for end in ends {
    brush.stick(pose.place(at(0.03, end.y, 0.92)), pose.place(end), 0.035, "#1d4a3c")
  }

  brush.stick(pose.place(ends[0]), pose.place(ends[1]), 0.035, "#1d4a3c")
}

// The corners of the bin's body and wheels, in rings that can be joined up for a shadow.
pub fn outlines(pose: Pose) -> List<List<Point>> {
  (bottom, top) = (base.corners(pose), mouth.corners(pose))
  var found: List<List<Point>> = [bottom, top]
  for i in 0..4 {
    found.push([bottom[i], bottom[(i + 1) % 4], top[(i + 1) % 4], top[i]])
  }

  for side in [-1.0, 1.0] {
    hub = pose.place(at(0.0, side * half_track))
    found.push(ring(hub, pose.y * 0.04, at(0.0, 0.0, wheel_radius)))
  }

  found
}
