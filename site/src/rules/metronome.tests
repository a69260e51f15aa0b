test "a second has 240 ticks at any frame rate, and 60 in slow motion" {
  (frames, is_slow) = (each(10, 50, 60, 144, 1000), each(false, true))
  var metronome = Metronome(5_000_000), ticks = 0
  for frame in 1..=frames {
    ticks += metronome.ticks_due(5_000_000 + frame * 1_000_000 / frames, is_slow)
  }

  expect ticks == if is_slow { 60 } else { 240 }
}

test "a long gap counts as a tenth of a second, and isn't made up later" {
  var metronome = Metronome(0)
  expect metronome.ticks_due(60_000_000, false) == 24
  expect metronome.ticks_due(60_025_000, false) == 6
}
