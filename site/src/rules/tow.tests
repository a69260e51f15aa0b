import math
import ./load { Load, Weight, first_load }
import ./pull { Pull }

// A whole trip that's made with one pull.
pub fn trip(packed: Load, pull: Pull) -> Tow {
  var tow = Tow(packed, pull)
  while tow.ending() is none { tow.tick(pull, true) }
  tow
}

test "a stroll arrives, in the time that its pace gives" {
  tow = trip(first_load, Pull { pace: 36, handle: 80 })

  // That's 60 meters at a meter a second, and a quarter of a second that's lost in getting going.
  // There are 240 ticks to a second.
  expect tow.ending() == :arrived and tow.timed_ticks == 14_460
}

test "a dash with the handle up ends on its side, and the wheel that never lands doesn't clack" {
  tow = trip(first_load, Pull { pace: 80, handle: 105 })
  expect tow.ending() == :toppled and tow.gauge.rising?.tilt == 900
  expect tow.gauge.steepest() < 400 and tow.clacks() == tow.gauge.rocks.size
}

test "a bin that's let go stops, settles and stops the clock" {
  pull = Pull { pace: 70, handle: 105 }
  var tow = Tow(first_load, pull)
  while tow.bin.along < 8.0 { tow.tick(pull, true) }
  expect tow.gauge.verdict() is :measured(_)
  for _ in 0..2400 { tow.tick(pull, false) }
  expect tow.bin.is_at_rest() and tow.gauge.verdict() == :level and tow.ending() is none
  expect tow.time_in_tenths() < 100
}

test "the clock runs on while a bin that's let go is still rolling" {
  pull = Pull { pace: 36, handle: 80 }
  var tow = Tow(first_load, pull)
  for tick in 0..960 { tow.tick(pull, tick < 240) }

  // It's held for a second, and takes 2/7 s more to stop from a meter a second.
  expect tow.time_in_tenths() == 13
}

test "a handle that's lowered just as the bin stops gets all the way down" {
  (high, low) = (Pull { pace: 36, handle: 105 }, Pull { pace: 36, handle: 60 })
  var tow = Tow(first_load, high)
  for _ in 0..240 { tow.tick(high, true) }
  while not tow.bin.is_at_rest() { tow.tick(low, false) }
  expect tow.bin.handle == 0.6
}

// This watches the bin's tilt from outside, and shares no code with the tracks or the gauge.
test "however it's towed, the trip ends, and the records agree with an onlooker's" (
  bags: List<Weight>,
  first: Pull,
  second: Pull,
) {
  set_time_limit(120s)
  var tow = Tow(Load.from_the_bottom(bags[..min(bags.size, load.max_bags)]), first)
  var peaks = List<F64>(), peak = 0.0, ticks = 0
  while tow.ending() is none {
    before = copy tow.bin.tilt
    tow.tick(if ticks % 1000 < 500 { first } else { second }, true)
    peak = max(peak, before.abs())
    if before != 0.0 and before * tow.bin.tilt <= 0.0 { peaks.push(replace(edit peak, 0.0)) }
    ticks += 1
    expect ticks < 240 * 90 and tow.bin.sway.abs() < 0.5
  }

  expect tow.clacks() == peaks.size and peaks.all(it => it <= bin.past_saving)
  for i, rock in tow.gauge.rocks {
    expect (F64(rock.peak.tilt) / 10.0).is_near(peaks[i].to_degrees(), 0.051)
  }
}

// A stretch of a trip, in which the handle is held or let go for up to four seconds.
pub data Spell { pull: Pull, is_held: Bool, ticks: Int } where 0 <= ticks <= 960
pub type Spells = List<Spell> where it.size <= 6

// The onlooker keeps the peaks of the waddle that's going on, in tenths of a degree.
test "however it's towed and let go, the verdict is an onlooker's at every tick" (
  first: Pull,
  spells: Spells,
) {
  set_time_limit(120s)
  var tow = Tow(first_load, first), peaks = List<F64>(), peak = 0.0
  while tow.bin.along < 3.99 { tow.tick(first, true) }
  for spell in [Spell { pull: first, is_held: true, ticks: 480 }] + spells {
    for _ in 0..spell.ticks {
      before = copy tow.bin.tilt
      tow.tick(spell.pull, spell.is_held)
      peak = max(peak, (before.abs() * 1800.0 / math.pi).round())
      if before != 0.0 and tow.bin.tilt == 0.0 { peaks.push(replace(edit peak, 0.0)) }
      if before == 0.0 and tow.bin.tilt == 0.0 { peaks.clear() }

      match tow.gauge.verdict() {
        :level => expect peaks.is_empty() and tow.bin.tilt == 0.0
        :starting => expect peaks.size == 1 or (peaks.is_empty() and tow.bin.tilt != 0.0)
        :measured(found) => {
          expect peaks.size >= 2
          expect peaks[peaks.size - 2..] == [F64(found.earlier), F64(found.later)]
          if found.earliest is some(tilt) { expect peaks.get(peaks.size - 3) == F64(tilt) }
        }
      }

      // No ticks pass while the bin stands still, so a verdict that it had then would stay.
      if tow.bin.is_at_rest() { expect tow.gauge.verdict() == :level }
    }
  }
}
