// The whole picture of the lane, from the back to the front.
import browser
import ../rules/bin { Bin }
import ../rules/lane
import ../rules/tow { Tow }
import ./bags
import ./brush { Brush }
import ./camera { Camera, at }
import ./echoes { Echo }
import ./houses
import ./pose { Pose }
import ./shadow
import ./sky
import ./street
import ./trails
import ./walker { Walker }
import ./wheelie

pub fn paint(pen: CanvasRenderingContext2D, width: F64, height: F64, trip: Tow, echoes: [Echo]) {
  brush = Brush { pen, camera: camera_on(trip.bin, width, height) }
  morning = min(trip.bin.along / lane.length, 1.0)
  sky.paint(brush, morning)
  street.paint(brush)
  paint_paving_and_tracks(brush, trip)
  houses.paint(brush, trip.gauge.rocks)
  paint_neighbors_bins(brush)
  sky.paint_glare(brush, morning)
  for echo in echoes { echo.paint_ripple(brush) }
  paint_towing(brush, trip.bin)
  for echo in echoes { echo.paint_word(brush) }
}

// A bin that spills toward the camera can throw its lid past the foot of the picture. The view then
// dips just enough to keep it in.
pub fn camera_on(towed: Bin, width: F64, height: F64) -> Camera {
  (level, foot) = (Camera.following(towed.along, width, height), height - 2.0)
  var dip = 0.0
  for corner in wheelie.lid_corners(Pose.of(towed), towed.lid_opening()) {
    dip = max(dip, level.project(corner).1 - foot)
  }

  Camera { ..level, horizon: level.horizon - dip }
}

// Paving hides a little of the tracks that lead up to it, and carries those that follow.
fn paint_paving_and_tracks(brush: Brush, trip: Tow) {
  for stretch in lane.stretches {
    if stretch.surface != :paving { continue }
    street.paint_paving(brush, stretch)
    for side in lane.Side.all { trails.paint(brush, trip.track(side), side, stretch.from) }
  }
}

fn paint_towing(brush: Brush, towed: Bin) {
  (posed, walker) = (Pose.of(towed), Walker.towing(towed))
  ground = lane.height_at(towed.along, 0.0)
  shadow.paint(brush, wheelie.outlines(posed) + walker.outlines(), ground)

  // Bags that spill away from the camera land behind the bin.
  spill = towed.fallenness()
  if towed.tilt < 0.0 { bags.paint_spilled(brush, towed, spill) }
  wheelie.paint(brush, posed, opening: towed.lid_opening())
  if towed.tilt > 0.0 { bags.paint_spilled(brush, towed, spill) }
  walker.paint(brush)
}

// The neighbors put theirs out last night, by the finish.
fn paint_neighbors_bins(brush: Brush) {
  if brush.camera.eye.x < lane.length - 2.0 { return }
  for i, hue in [215.0, 20.0, 250.0] {
    parked = Pose.standing(at(lane.length - 1.6 + 0.8 * F64(i), 2.75))
    shadow.paint(brush, wheelie.outlines(parked), 0.0)
    wheelie.paint(brush, parked, paintwork: wheelie.Paintwork {
      hue,
      saturation: 28.0,
      lightness: 40.0,
    })
  }
}
