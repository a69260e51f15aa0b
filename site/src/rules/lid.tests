// How wide a jolt opens the lid, and how often it claps.
fn flap(strength: F64, uprightness: F64) -> (F64, Size) {
  var lid = Lid {}, widest_seen = 0.0
  lid.jolt(strength)
  for _ in 0..2000 {
    lid.swing(uprightness, 0.001)
    widest_seen = max(widest_seen, lid.angle)
  }

  expect lid.is_shut()
  (widest_seen, lid.claps)
}

test "a hard landing flaps the lid, which claps shut once" {
  (angle, claps) = flap(1.5, 1.0)

  // It's thrown at 4.8 radians a second against 30 a second squared, so it rises 4.8² / 60.
  expect angle.is_near(0.384, 0.005) and claps == 1
  expect flap(1.5, 0.5).0 > angle
}

test "a soft landing leaves it shut" { expect flap(0.6, 1.0) == (0.0, 0) }
