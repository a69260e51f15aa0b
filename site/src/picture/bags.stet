// The bags: as they're seen in a cutaway of the bin, and as they spill out of one that falls.
import browser
import math { tau }
import ../rules/bin { Bin, half_track, wheel_radius }
import ../rules/lane
import ../rules/load { Weight }
import ./brush { Brush, scatter }
import ./camera { at }
import ./pose { Pose }
import ./trails

table color(weight: Weight) -> Str {
  :heavy => "#232033"
  :light => "#efe9f5"
}

// `spill` runs from 0, while the bags are all inside, to 1 when the bin is flat on its side.
pub fn paint_spilled(brush: Brush, towed: Bin, spill: F64) {
  if spill == 0.0 { return }
  mouth = Pose.of(towed).place(at(-0.26, 0.0, 0.95))

  // Bags that spill away from the camera roll further, so that the open lid doesn't hide them.
  nearest = if towed.tilt < 0.0 { 0.75 } else { 0.15 }
  for level, bag in towed.load.bags {
    away = at(0.9 * scatter(level + 2) - 0.5, -towed.tilt.sign() * (nearest + 0.2 * F64(level)))
    rest = pose.on_ground(mouth.x + away.x, mouth.y + away.y) + at(0.0, 0.0, 0.13)
    center = mouth.toward(rest, spill)
    brush.stick(center - at(0.0, 0.04), center + at(0.0, 0.04), 0.27 * spill, color(bag.weight))
    knot = center + at(0.0, 0.05, 0.12) * spill
    frill = [
      at(0.0, -0.01), at(0.0, -0.03, 0.09), at(0.0, 0.03, 0.06), at(0.0, 0.1, 0.05),
      at(0.0, 0.0, -0.02),
    ]
    brush.polygon(frill.map(it => knot + it * spill), color(bag.weight))
  }
}

// A view from the front, as in the scene, so the left wheel is on the right. The red dot is the
// center of mass.
pub fn paint_cutaway(pen: CanvasRenderingContext2D, width: F64, height: F64, towed: Bin) {
  // From here on the pen draws in meters, with y pointing up from the ground.
  pen.translate(width / 2.0, 0.95 * height)
  pen.scale(height / 1.4, -height / 1.4)
  pen.fill_style = "#6d6490"
  pen.fill_rect(-0.75, -0.025, 1.5, 0.025)

  // A bin that falls is slid back into the frame.
  pivot = if towed.tilt > 0.0 { -half_track } else { half_track }
  pen.translate(pivot + 0.8 * towed.tilt.sin() * towed.fallenness(), 0)
  pen.rotate(towed.tilt)
  pen.translate(-pivot, wheel_radius)
  paint_shell(pen)
  pen.global_alpha = 1.0 - towed.fallenness()
  for level, bag in towed.load.bags {
    pen.begin_path()
    pen.ellipse(
      bag.offset,
      load.height_of_level(level),
      0.125 + 0.015 * F64(level),
      0.105,
      0,
      0,
      tau,
    )
    pen.fill_style = color(bag.weight)
    pen.fill()
  }

  pen.begin_path()
  pen.arc(towed.load.center_offset(), towed.load.center_height(), 0.045, 0, tau)
  pen.fill_style = "#ff6f61"
  pen.fill()
}

fn paint_shell(pen: CanvasRenderingContext2D) {
  pen.begin_path()
  for (x, y) in [(-0.2, -0.02), (0.2, -0.02), (0.27, 0.95), (-0.27, 0.95)] { pen.line_to(x, y) }
  pen.fill_style = "#3c9a70"
  pen.fill()
  pen.fill_style = "#f2c14e"
  pen.fill_rect(-0.29, 0.95, 0.58, 0.06)
  for side in lane.Side.all {
    pen.fill_style = trails.ink(side)
    pen.fill_rect(side.sign * half_track - 0.035, -wheel_radius, 0.07, 2.0 * wheel_radius)
  }
}
