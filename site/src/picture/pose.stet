// Where each part of the bin is in the lane, as it leans and rocks.
import ../rules/bin { Bin, half_track, wheel_radius }
import ../rules/lane
import ./camera { Point, at }

// The bin's own frame starts at the middle of its axle. With the bin standing upright, x is toward
// the handle's side, y is to the left and z is up.
pub const handle = Point { x: 0.09, z: 1.04 }

// `origin` is the middle of the axle, and the rest are the bin's own three directions.
pub data Pose { origin: Point, x: Point, y: Point, z: Point }

pub fn Pose.of(towed: Bin) -> Pose {
  origin = placed(towed, Point {})
  Pose {
    origin,
    x: placed(towed, Point { x: 1.0 }) - origin,
    y: placed(towed, Point { y: 1.0 }) - origin,
    z: placed(towed, Point { z: 1.0 }) - origin,
  }
}

// An upright bin that nobody is towing.
pub fn Pose.standing(foot: Point) -> Pose {
  Pose {
    origin: foot + at(0.0, 0.0, wheel_radius),
    x: at(0.0, 1.0),
    y: at(-1.0, 0.0),
    z: at(0.0, 0.0, 1.0),
  }
}

pub fn Pose.place(self, part: Point) -> Point { @origin + @x * part.x + @y * part.y + @z * part.z }

// The pose of a lid that has swung up by an angle, about a hinge that runs across the bin.
pub fn Pose.hinged(self, hinge: Point, angle: F64) -> Pose {
  x = @x * angle.cos() - @z * angle.sin()
  z = @z * angle.cos() + @x * angle.sin()
  Pose { origin: @place(hinge) - x * hinge.x - z * hinge.z, x, y: @y, z }
}

fn placed(towed: Bin, part: Point) -> Point {
  // The bin leans forward until its handle is at the height of the hand.
  pitch = ((towed.handle - wheel_radius) / handle.length()).acos() - handle.x.atan2(handle.z)
  (leaning_z, leaning_x) = turned(part.z, part.x, pitch)

  // It tilts about the spot where its lower wheel touches the ground.
  pivot = if towed.tilt > 0.0 { -half_track } else { half_track }
  (from_pivot, height) = turned(part.y - pivot, leaning_z + wheel_radius, towed.tilt)
  (x, y) = turned(leaning_x, from_pivot + pivot, towed.heading())

  // On a curb, one wheel's ground is higher than the other's.
  ground =
    ground_under(towed, :right).toward(ground_under(towed, :left), 0.5 + 0.5 * part.y / half_track)
  at(towed.along + x, towed.sway + y, ground.z + height)
}

fn ground_under(towed: Bin, side: lane.Side) -> Point {
  (along, across) = towed.wheel_place(side)
  on_ground(along, across)
}

pub fn on_ground(along: F64, across: F64) -> Point {
  at(along, across, lane.height_at(along, across))
}

fn turned(a: F64, b: F64, angle: F64) -> (F64, F64) {
  (a * angle.cos() - b * angle.sin(), a * angle.sin() + b * angle.cos())
}
