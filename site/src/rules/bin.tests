import ./lane { Bump }
import ./load { Load, first_load }
import ./pull { Pull }

// A bin that's up to speed on the clear asphalt beyond the lane's end.
fn rolling(pull: Pull, packed: Load = first_load) -> Bin {
  Bin { load: packed, handle: pull.handle_meters(), speed: pull.meters_a_second(), along: 100.0 }
}

// The peak of the fifth rock, in degrees, after the bin is let go at a tilt of eight.
fn fifth_rock(pull: Pull, packed: Load = first_load, is_towed: Bool = true) -> F64 {
  var bin = Bin { ..rolling(pull, packed), tilt: 8.0.to_radians() }, rocks = 1, peak = 0.0
  if not is_towed { bin.speed = 0.0 }
  while rocks <= 5 and not bin.is_falling() {
    bin.advance(pull, is_towed)
    if rocks == 5 { peak = max(peak, bin.tilt.abs()) }
    if bin.tilt == 0.0 { rocks += 1 }
  }

  peak.to_degrees()
}

test "a quick pace with a high handle feeds the rocking" {
  expect fifth_rock(Pull { pace: 75, handle: 105 }) > 10.0
}

test "slowing down or lowering the handle lets it fade" {
  expect fifth_rock(Pull { pace: 35, handle: 105 }) < 7.0
  expect fifth_rock(Pull { pace: 75, handle: 80 }) < 7.0
}

test "a low handle calms the rocking sooner than standing still, and more so at speed" {
  standing = fifth_rock(Pull { pace: 50, handle: 60 }, is_towed: false)
  walking = fifth_rock(Pull { pace: 50, handle: 60 })
  running = fifth_rock(Pull { pace: 100, handle: 60 })
  expect 0.0 < running < walking < standing
}

test "a top-heavy bin is fed at a pace that lets a bottom-heavy one fade" {
  pull = Pull { pace: 45, handle: 105 }
  expect fifth_rock(pull, Load.from_the_bottom([:heavy, :heavy, :light, :light])) < 8.0
  expect fifth_rock(pull, Load.from_the_bottom([:light, :light, :heavy, :heavy])) > 8.0
}

test "without a knock, no pull starts a waddle" (pull: Pull) {
  var bin = rolling(pull)
  for _ in 0..240 { bin.advance(pull) }
  expect bin.tilt == 0.0 and bin.sway == 0.0
  expect (bin.along - 100.0).is_near(F64(pull.pace) / 10.0 * 1000.0 / 3600.0, 1e-9)
}

test "a knock lifts the wheel that it hits" {
  side = each(Side.left, Side.right)
  pull = Pull { pace: 60, handle: 90 }
  var bin = rolling(pull)
  bin.knock(Bump { obstacle: :curb, along: 0.0, side })
  bin.advance(pull)
  expect bin.lifted() == side and not bin.touches(side)
}

test "a wheel in the air misses its bump, and the other doesn't" {
  var bin = Bin { ..rolling(Pull { pace: 60, handle: 90 }), tilt: 0.1 }
  bin.knock(Bump { obstacle: :curb, along: 0.0, side: :left })
  expect bin.spin == 0.0
  bin.knock(Bump { obstacle: :curb, along: 0.0, side: :right })
  expect bin.spin < 0.0
}

test "a bin that leans too far falls flat and stops, though it's still pulled" {
  pull = Pull { pace: 60, handle: 90 }
  var bin = Bin { ..rolling(pull), tilt: -0.9 }
  for _ in 0..480 { bin.advance(pull) }
  expect bin.is_flat() and bin.lifted() == :right
}

test "a lucky knock doesn't bring back a bin that the page has called fallen" {
  pull = Pull { pace: 120, handle: 105 }
  var bin = Bin { ..rolling(pull, Load.from_the_bottom([:heavy])), tilt: 0.86 }
  bin.knock(Bump { obstacle: :curb, along: 0.0, side: :right })
  for _ in 0..480 {
    bin.advance(pull)
    expect bin.is_falling()
  }

  expect bin.is_flat()
}

test "the wheels are at the ends of an axle that's square to the way that the bin is heading" {
  towed = Bin { ..rolling(Pull { pace: 60, handle: 105 }), sway: 0.1, tilt: each(-0.2, 0.0, 0.2) }
  (left, right) = (towed.wheel_place(:left), towed.wheel_place(:right))
  (along, across) = (left.0 - right.0, left.1 - right.1)
  expect (left.0 + right.0).is_near(200.0, 1e-9) and (left.1 + right.1).is_near(0.2, 1e-9)
  expect across > 0.0 and (along * along + across * across).sqrt().is_near(0.54, 1e-9)
  expect (along * towed.heading().cos() + across * towed.heading().sin()).is_near(0.0, 1e-9)
}
