// The whole picture of the lane, from the back to the front.
import browser
import ../rules/lane
import ../rules/tow { Tow }
import ./brush { Brush }
import ./camera { Camera }
import ./sky
import ./street

pub fn paint(pen: CanvasRenderingContext2D, width: F64, height: F64, trip: Tow) {
  brush = Brush { pen, camera: Camera.following(trip.bin.along, width, height) }
  morning = min(trip.bin.along / lane.length, 1.0)
  sky.paint(brush, morning)
  street.paint(brush)
  sky.paint_glare(brush, morning)
}
