import ./recording { opening, packed }
import ./rules/tow { mixed }

fn towed_for(ticks: Int) -> Reel {
  var made = Reel(Still.at_gate(packed(mixed), opening.pull))
  for _ in 0..ticks { _ = made.tow(opening.pull, true, 1) }
  made
}

test "the slider is at an end only for the start or the latest moment" {
  var made = towed_for(96)
  for (tick, step) in [(0, 0), (1, 1), (35, 1), (36, 2), (95, 3), (96, 4)] {
    made.look_at(tick)
    expect made.step() == step
  }
}

test "an echo that faded while the bin was parked stays faded in a moment, but is seen in a replay" {
  var made = towed_for(700)
  while not made.shown().trip.bin.is_at_rest() { _ = made.tow(opening.pull, false, 1) }

  (parked, fading) = (made.tick(), made.shown().echoes.size)
  for lapse in [240, 1] { _ = made.tow(opening.pull, true, lapse) }

  made.look_at(parked + 1)
  expect fading > 0 and made.shown().echoes.is_empty()
  made.look_at(parked)
  _ = made.replay(0)
  expect made.shown().echoes.size == fading
}
