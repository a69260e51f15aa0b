import ./recording { is_same_trip, opening, packed }
import ./rules/load { Load, Weight, first_load }
import ./rules/tow { Tow }

fn towed_for(ticks: Int) -> Reel {
  var made = Reel(Still.at_gate(packed(first_load), opening.pull))
  for _ in 0..ticks { _ = made.tow(opening.pull, true, 1) }
  made
}

test "the slider is at an end only for the start or the latest moment" {
  var made = towed_for(96)
  for (tick, step) in [(0, 0), (1, 1), (35, 1), (36, 2), (95, 3), (96, 4)] {
    made.look_at(tick)
    expect made.step() == step
  }
}

test "an echo that faded while the bin was parked stays faded in a moment, but is seen in a replay" {
  var made = towed_for(700)
  while not made.shown().trip.bin.is_at_rest() { _ = made.tow(opening.pull, false, 1) }

  (parked, fading) = (made.moment(), made.shown().echoes.size)
  for lapse in [240, 1] { _ = made.tow(opening.pull, true, lapse) }

  made.look_at(parked + 1)
  expect fading > 0 and made.shown().echoes.is_empty()
  made.look_at(parked)
  _ = made.replay(0)
  expect made.shown().echoes.size == fading
}

test "a repack at the latest moment outlasts looking back, and one at an earlier moment doesn't" {
  var made = towed_for(48)
  while not made.shown().trip.bin.is_at_rest() { _ = made.tow(opening.pull, false, 1) }

  (late, early) = (packed(Load.from_the_bottom([:heavy])), packed(Load.from_the_bottom([:light])))
  made.repack(late)
  made.look_at(0)
  made.repack(early)
  expect made.bags() == early
  made.look_at(made.recording.length())
  expect made.bags() == late
  made.look_at(0)
  expect made.bags() == packed(first_load)
}

type Weights = List<Weight> where it.size <= 4

// `back` and `replay` count ticks. `back_to_stop` goes to the last earlier moment that was parked.
type Deed = tow(u8) | park | repack(Weights) | back(u8) | back_to_stop | latest | replay(u8)
type Deeds = List<Deed> where it.size <= 12

// A slow reel, which keeps every moment whole. `now` is the trip that's shown, and `last` is the
// one that the latest moment shows.
data Album { moments: List<Tow>, at: Size = 0, now: Tow, last: Tow, is_practice: Bool = false }

fn Album.is_at_latest(self) -> Bool { @at == @moments.size - 1 }

fn Album.turn_to(edit self, tick: Size) {
  @at = tick
  @now = if @is_at_latest() { @last } else { @moments[tick] }
}

fn Album.tow(edit self, is_held: Bool) {
  if not @is_at_latest() { @is_practice = true }
  @moments.truncate(@at + 1)
  @now.tick(opening.pull, is_held)
  @moments.push(@now)
  @last = @now
  @at += 1
}

fn tow_both(edit made: Reel, edit album: Album, is_held: Bool) {
  made.discard_what_followed()
  _ = made.tow(opening.pull, is_held, 1)
  album.tow(is_held)
}

fn turn_both(edit made: Reel, edit album: Album, tick: Size) {
  made.look_at(tick)
  album.turn_to(tick)
}

fn carry_out(edit made: Reel, edit album: Album, deed: Deed) {
  match deed {
    :tow(ticks) => for _ in 0..ticks { tow_both(edit made, edit album, true) }
    :park => while not album.now.bin.is_at_rest() and album.now.ending() is none {
      tow_both(edit made, edit album, false)
    }
    :repack(weights) => if album.now.bin.is_at_rest() {
      stack = Load.from_the_bottom(weights)
      made.repack(packed(stack))
      album.now.repack(stack)
      if album.is_at_latest() { album.last = album.now }
    }
    :back(ticks) => turn_both(edit made, edit album, max(album.at - ticks, 0))
    :back_to_stop => {
      stop = album.moments[..album.at].find_last_where(trip => trip.bin.is_at_rest())
      turn_both(edit made, edit album, stop else 0)
    }
    :latest => turn_both(edit made, edit album, album.moments.size - 1)
    :replay(ticks) => for _ in 0..min(Int(ticks), album.moments.size - 1 - album.at) {
      _ = made.replay(1)
      album.turn_to(album.at + 1)
    }
  }
}

test "however it's repacked, rewound and towed on, the reel shows what an album would" (
  deeds: Deeds,
) {
  set_time_limit(120s)
  start = Tow(first_load, opening.pull)
  var made = towed_for(0), album = Album { moments: [start], now: start, last: start }
  first: List<Deed> = [:tow(100), :park, :repack([:light]), :tow(100), :park]
  for deed in first + deeds {
    carry_out(edit made, edit album, deed)
    expect is_same_trip(made.trip_with(opening.pull), album.now)
    expect made.bags() == packed(album.now.bin.load)
    expect (made.moment(), made.recording.length()) == (album.at, album.moments.size - 1)
    expect made.recording.is_practice == album.is_practice
  }
}
