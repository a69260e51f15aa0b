// The whole picture of the lane, from the back to the front.
import browser
import ../rules/lane
import ../rules/tow { Tow }
import ./brush { Brush }
import ./camera { Camera }
import ./houses
import ./pose { Pose }
import ./shadow
import ./sky
import ./street
import ./trails
import ./walker { Walker }
import ./wheelie

pub fn paint(pen: CanvasRenderingContext2D, width: F64, height: F64, trip: Tow) {
  brush = Brush { pen, camera: Camera.following(trip.bin.along, width, height) }
  morning = min(trip.bin.along / lane.length, 1.0)
  sky.paint(brush, morning)
  street.paint(brush)
  for side in lane.Side.all { trails.paint(brush, trip.track(side), side) }
  houses.paint(brush, trip.gauge.rocks)
  sky.paint_glare(brush, morning)

  towed = Pose.of(trip.bin)
  walker = Walker.towing(trip.bin)
  shadow.paint(
    brush,
    wheelie.outlines(towed) + walker.outlines(),
    lane.height_at(trip.bin.along, 0.0),
  )
  wheelie.paint(brush, towed)
  walker.paint(brush)
}
