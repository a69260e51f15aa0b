import ../rules/load { Load }

fn leaning(tilt: F64, height: F64) -> Bin {
  Bin { load: Load.from_the_bottom([]), handle: height, along: 10.0, tilt }
}

// The height of the lowest point of a wheel's rim.
fn gap_under(towed: Bin, side: lane.Side) -> F64 {
  Pose.of(towed).place(at(0.0, side.sign * half_track)).z - wheel_radius * towed.tilt.cos()
}

test "the handle is drawn at the height that was chosen" {
  height = each(0.6, 0.8, 1.05)
  expect Pose.of(leaning(0.0, height)).place(handle).z.is_near(height, 1e-9)
}

test "the wheel that's drawn in the air is the one that isn't touching" {
  towed = leaning(each(-0.3, 0.0, 0.3), each(0.6, 1.05))
  for side in lane.Side.all {
    gap = if towed.touches(side) { 0.0 } else { 0.54 * 0.3.sin() }
    expect gap_under(towed, side).is_near(gap, 1e-9)
  }
}

test "a lid's far edge rises as it opens, and its hinge stays put" {
  (shut, hinge) = (Pose.of(leaning(0.2, 1.0)), at(0.0, 0.0, 1.0))
  open = shut.hinged(hinge, 0.5)
  expect (open.place(hinge) - shut.place(hinge)).length() < 1e-9
  expect open.place(at(-0.5, 0.0, 1.0)).z > shut.place(at(-0.5, 0.0, 1.0)).z + 0.1
}
