// A wheel that rolls `step` millimeters a tick, and is down on the ticks that are true.
fn rolled(touches: [Bool], step: Int = 100) -> Track {
  var track = Track(Spot { along: 0, across: 0 })
  for tick, is_down in touches {
    track.record(if is_down { Spot { along: (tick + 1) * step, across: 0 } } else { none })
  }

  track
}

// Where each dash starts and ends.
fn dashes(track: Track) -> List<(Int, Int)> {
  track.dashes().map(dash => (dash[0].along, dash[dash.size - 1].along))
}

test "the track breaks while the wheel is up, and each landing is one clack" {
  track = rolled([true, false, false, true, true, true, false, true, false])
  expect dashes(track) == [(0, 100), (400, 600), (800, 800)]
  expect track.clacks == 2
}

test "a wheel that never lifts leaves one line and makes no clack" {
  track = rolled(List.filled(1000, true), step: 10)
  expect dashes(track) == [(0, 10_000)] and track.clacks == 0
  expect track.marks.size == 201
}

test "standing still adds no marks" {
  expect rolled(List.filled(1000, true), step: 0).marks.size == 2
}

test "the dashes cover just the ticks on which the wheel was down" (touches: List<Bool>) {
  found = dashes(rolled(touches, step: 10))
  for tick, is_down in touches {
    expect found.any(((from, to)) => from <= (tick + 1) * 10 <= to) == is_down
  }
}
