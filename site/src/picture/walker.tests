import ../rules/load { Load }

test "the walker's hand stays on the handle through a waddle, and comes off it in a fall" {
  tilt = each(-1.2, -0.4, 0.0, 0.4, 1.2)
  towed = Bin { load: Load.from_the_bottom([]), handle: each(0.6, 1.05), along: 10.0, tilt }
  gap = (Walker.towing(towed).hand - Pose.of(towed).place(handle)).length()
  expect (gap < 0.1) == (tilt.abs() < 1.0)
}
