// The person who tows the bin, in a bathrobe and slippers, with a mug in their free hand.
import browser
import math { tau }
import ../rules/bin { Bin }
import ./brush { Brush, puddle, ring }
import ./camera { Point, at }
import ./pose { Pose, handle, on_ground }

const robe = "#e0675f"
const robe_shade = "#b84c55"
const pajamas = "#aebbe8"
const pajamas_shade = "#8892c6"
const skin = "#d99f7e"
const hair = "#38283c"

// Two steps cover this many meters.
const stride = 1.5

// `swing` is how far the left foot is ahead, and `lift` how far it's raised, each from -1 to 1.
pub data Walker { ground: Point, hip: Point, neck: Point, hand: Point, swing: F64, lift: F64 }

pub fn Walker.towing(towed: Bin) -> Walker {
  grip = Pose.of(towed).place(handle + at(0.0, 0.08))
  calm = Pose.of(Bin { ..towed, tilt: 0.0, sway: 0.0 }).place(handle)

  // The handle tugs the walker about, until the bin tears itself out of their hand.
  freedom = ((towed.tilt.abs() - 0.6) / 0.25).clamp(0.0, 1.0)
  hand = grip.toward(calm + at(0.25, 0.05, 0.6), freedom)
  tug = 0.3 * (hand.y - calm.y)

  effort = min(towed.speed, 1.0)
  phase = tau * towed.along / stride
  stoop = max(0.95 - towed.handle, 0.0)
  ground = on_ground(calm.x + 0.4, 0.52)
  hip = ground + at(0.0, 0.5 * tug, 0.86 - 0.55 * stoop - 0.05 * effort * phase.sin().abs())
  neck = hip + at(0.03 * towed.speed + 0.6 * stoop, tug - 0.3 * stoop, 0.56 - 0.3 * stoop)
  Walker { ground, hip, neck, hand, swing: effort * phase.sin(), lift: effort * phase.cos() }
}

pub fn Walker.paint(self, brush: Brush) {
  @paint_leg(brush, 1.0, pajamas_shade)
  @paint_leg(brush, -1.0, pajamas)
  @paint_robe(brush)
  @paint_head(brush)
  @paint_mug_arm(brush)

  shoulder = @neck + at(0.0, -0.16, -0.08)
  elbow = joint(shoulder, @hand, 0.29, at(0.3, -0.3, -1.0))
  brush.ball(@hand, 0.042, skin)
  brush.stick(elbow, elbow.toward(@hand, 0.78), 0.09, robe)
  brush.stick(shoulder, elbow, 0.105, robe)
}

// `side` is 1 for the left leg, and -1 for the right.
fn Walker.foot(self, side: F64) -> Point {
  @ground + at(side * @swing * stride / 4.5, side * 0.09, 0.05 + 0.13 * max(side * @lift, 0.0))
}

fn Walker.paint_leg(self, brush: Brush, side: F64, color: Str) {
  (top, foot) = (@hip + at(0.0, side * 0.08), @foot(side))
  knee = joint(top, foot, 0.41, at(1.0, 0.0, 0.2))
  brush.stick(top, knee, 0.13, color)
  brush.stick(knee, foot + at(0.0, 0.0, 0.04), 0.11, color)
  brush.stick(foot - at(0.03, 0.0), foot + at(0.12, 0.0, -0.01), 0.09, "#f6e3d4")
}

fn Walker.paint_robe(self, brush: Brush) {
  waist = @hip.toward(@neck, 0.25)
  hem = @hip + at(-0.04, 0.04 * @swing, -0.26)
  brush.stick(waist + at(0.0, 0.0, 0.08), @neck - at(0.0, 0.0, 0.15), 0.35, robe)
  brush.polygon(puddle(hem, 0.24), robe_shade)
  brush.polygon(taper(hem, 0.24, waist, 0.17), robe_shade)
  brush.polygon(taper(waist - at(0.0, 0.0, 0.06), 0.185, waist, 0.18), "#f6e3d4")

  chest = @neck.toward(waist, 0.55) + at(0.15, 0.0)
  brush.polygon([@neck + at(0.06, -0.09), @neck + at(0.04, 0.09), chest], pajamas)
  for side in [-1.0, 1.0] {
    brush.stick(@neck + at(0.04, side * 0.085), chest, 0.035, "#f6e3d4")
  }
}

fn Walker.paint_head(self, brush: Brush) {
  head = @neck + at(0.03, 0.0, 0.14)
  brush.stick(@neck + at(0.03, 0.0), head, 0.09, skin)
  brush.ball(head + at(-0.06, 0.0, 0.15), 0.06, hair)
  brush.ball(head + at(-0.03, 0.0, 0.025), 0.125, hair)
  brush.ball(head + at(0.025, 0.0, -0.005), 0.1, skin)
  for side in [-1.0, 1.0] {
    eye = head + at(0.1, side * 0.042, 0.02)
    brush.stick(eye - at(0.0, 0.012), eye + at(0.0, 0.012), 0.011, hair)
  }
}

fn Walker.paint_mug_arm(self, brush: Brush) {
  shoulder = @neck + at(0.0, 0.16, -0.08)
  elbow = shoulder + at(0.0, 0.07, -0.26)
  mug = elbow + at(0.25, 0.02, 0.06 + 0.015 * @lift)
  brush.stick(shoulder, elbow, 0.105, robe)
  brush.stick(elbow, elbow.toward(mug, 0.7), 0.09, robe)
  brush.ball(elbow.toward(mug, 0.85), 0.042, skin)
  brush.polygon(taper(mug - at(0.0, 0.0, 0.04), 0.04, mug + at(0.0, 0.0, 0.06), 0.045), "#fffaf0")
  brush.polygon(puddle(mug + at(0.0, 0.0, 0.06), 0.04), "#6b4130")
}

// Flat shapes that stand in for the walker when their shadow is cast.
pub fn Walker.outlines(self) -> List<List<Point>> {
  [
    taper(@foot(1.0), 0.06, @hip + at(0.0, 0.08), 0.07),
    taper(@foot(-1.0), 0.06, @hip - at(0.0, 0.08), 0.07),
    taper(@hip - at(0.0, 0.0, 0.26), 0.24, @neck, 0.2),
    ring(@neck + at(0.0, 0.0, 0.14), at(0.0, 0.12), at(0.0, 0.0, 0.14)),
  ]
}

// The outline of an upright cone with its tip cut off, as the camera sees it.
fn taper(bottom: Point, bottom_radius: F64, top: Point, top_radius: F64) -> List<Point> {
  (wide, narrow) = (camera.rightward * bottom_radius, camera.rightward * top_radius)
  [bottom - wide, bottom + wide, top + narrow, top - narrow]
}

// The knee or elbow between two bones of equal length. A limb that can't reach is straight.
fn joint(from: Point, to: Point, bone: F64, bend: Point) -> Point {
  half = (to - from).length() / 2.0
  from.toward(to, 0.5) + bend * (max(bone * bone - half * half, 0.0).sqrt() / bend.length())
}
