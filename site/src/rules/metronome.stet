// Turns the browser's frames into the bin's ticks, so that it dances the same way at any frame
// rate.
import ./bin { tick_seconds, ticks_a_second }

// A hidden tab gets no frames, so a longer gap than this, in microseconds, counts as a short one.
const longest_gap = 100_000

// Slow motion is this many times slower.
const slowing = 4

// `last_frame` is in microseconds. `elapsed` is the bin's own time, in quarters of a microsecond,
// so that slow motion loses nothing to rounding. `ticks` have been given out.
pub type Metronome { last_frame: Size, elapsed: Size = 0, ticks: Size = 0 }
  // The ticks depend only on the time that has passed, and not on how frames have cut it up.
  claim @ticks == @elapsed * 240 / 4_000_000

pub fn Metronome.new(first_frame: Size) -> Metronome {
  claim result.last_frame == first_frame and result.elapsed == 0

  Metronome { last_frame: first_frame }
}

// How long this many ticks take by the player's own clock.
pub fn real_seconds(ticks: Size, is_slow: Bool) -> F64 {
  F64(ticks) * tick_seconds * (if is_slow { F64(slowing) } else { 1.0 })
}

// How many ticks are due at a frame that comes at `now`, in microseconds.
pub fn Metronome.ticks_due(edit self, now: Size, is_slow: Bool) -> Size {
  spec gap = now - old @last_frame
  claim @last_frame == now and @ticks == old @ticks + result

  // Up to a tenth of a second, all of a gap counts, and in slow motion a quarter of it does.
  claim if gap >= 0 {
    @elapsed == old @elapsed + min(gap, 100_000) * (if is_slow { 1 } else { 4 })
  }

  // However long the tab was away, the bin never jumps by more than a tenth of a second.
  claim result <= 24

  counted = (now - @last_frame).clamp(0, longest_gap)
  @last_frame = now
  @elapsed += if is_slow { counted } else { counted * slowing }
  due = @elapsed * ticks_a_second / (slowing * 1_000_000) - @ticks
  @ticks += due
  due
}
