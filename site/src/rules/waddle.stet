// Measures the waddle. It's told only the bin's tilt, and knows nothing of the pull or the bumps.
//
// A rock lasts from a wheel's lifting to its landing. A waddle is a run of rocks, and ends when the
// bin stays on both wheels.
import ./lane { Side }

// Tilts are measured in tenths of a degree. The page shows them in the same unit, so its verdict
// always agrees with the figures beside it.
pub type Tilt = Size

// What's seen at one tick while a wheel is up. `along` is in millimeters.
pub data Lean { side: Side, tilt: Tilt, along: Int }

// `peak` is the steepest moment of the rock, and `place` is 1 for the first rock of a waddle.
pub data Rock { peak: Lean, place: Size }

pub type Trend = growing | steady | uneven | fading

// `earliest` is the tilt of the rock before `earlier`, and is given only if the trend is uneven.
pub data Comparison { earliest: Tilt? = none, earlier: Tilt, later: Tilt, trend: Trend }

// A waddle is `starting` until it has two rocks to compare.
pub type Verdict = level | starting | measured(Comparison)

pub type Gauge {
  // These are all the rocks that have landed, in order.
  pub readonly rocks: List<Rock> = [],

  // This is the steepest moment so far of the rock that's under way, if one is.
  pub readonly rising: Lean? = none,

  // This many of the latest rocks belong to a waddle that's still going.
  pub readonly streak: Size = 0,

  // This has every reading, starting with a bin on both wheels. It exists only for the proofs.
  pub readonly readings: ProofOnly<List<Lean?>> = proof_only([none]),
}
  // All that the gauge says follows from its readings.
  claim @readings.size > 0 and @rising?.side == @readings[@readings.size - 1]?.side
  claim @rising == peak_so_far(@readings)
  claim @streak == rocks_since_settling(@readings)
  claim @rocks.map(rock => rock.peak) == landed_peaks(@readings)
  claim @rocks.map(rock => Int(rock.place)) == landed_places(@readings)
  claim @streak <= @rocks.size
  claim @streak == 0 or @rocks[@rocks.size - 1].place == @streak
  claim every i, rock in @rocks {
    rock.place == 1 or (i > 0 and rock.place == @rocks[i - 1].place + 1)
  }

// Whether a wheel that was up at the last reading but one is down at the last.
spec fn ends_in_landing(readings: [Lean?]) -> Bool {
  [.., before, now] = readings else return false
  before is not none and before?.side != now?.side
}

// The steepest reading since the wheel that's up was lifted. Of equals, it's the first.
spec fn peak_so_far(readings: [Lean?]) -> Lean? {
  [.., some(now)] = readings else return none
  peak = peak_so_far(readings[..readings.size - 1]) else return now
  if peak.side == now.side and peak.tilt >= now.tilt { peak } else { now }
}

// The landings since both wheels were last down for two readings in a row.
spec fn rocks_since_settling(readings: [Lean?]) -> Int {
  [.., before, now] = readings else return 0
  if before is none and now is none { return 0 }
  rocks_since_settling(readings[..readings.size - 1])
    + (if ends_in_landing(readings) { 1 } else { 0 })
}

// These two have an item for each landing: the peak that it came down from, and its place in its
// waddle.
spec fn landed_peaks(readings: [Lean?]) -> [Lean] {
  if readings.is_empty() { return [] }
  earlier = readings[..readings.size - 1]
  if ends_in_landing(readings) and peak_so_far(earlier) is some(peak) {
    landed_peaks(earlier) + [peak]
  } else {
    landed_peaks(earlier)
  }
}

spec fn landed_places(readings: [Lean?]) -> [Int] {
  if readings.is_empty() { return [] }
  landed_places(readings[..readings.size - 1])
    + (if ends_in_landing(readings) { [rocks_since_settling(readings)] } else { [] })
}

pub fn Gauge.new() -> Gauge {
  claim result.readings == [none] and result.rocks.is_empty()

  Gauge {}
}

// Takes one tick's reading, which is none if both wheels are down.
pub fn Gauge.observe(edit self, lean: Lean?) {
  spec has_landed = old @rising is not none and old @rising?.side != lean?.side
  claim @readings == old @readings + [lean]
  claim @rising?.side == lean?.side

  // A rock is recorded when its wheel lands, and at no other time.
  claim if not has_landed { @rocks == old @rocks }
  claim if has_landed and old @rising is some(peak) {
    @rocks == old @rocks + [Rock { peak, place: @streak }] and @streak == old @streak + 1
  }

  // A rock's tilt is the greatest that was read during it.
  claim if lean is some(now) {
    @rising?.tilt == max(now.tilt, if has_landed { 0 } else { old @rising?.tilt else 0 })
  }

  // A waddle ends just when both wheels are down for a second tick.
  claim if not has_landed {
    @streak == (if old @rising is none and lean is none { 0 } else { old @streak })
  }

  @readings = proof_only(@readings + [lean])
  peak = @rising else {
    if lean is none { @streak = 0 }
    @rising = lean
    return
  }

  if lean is some(now) and now.side == peak.side {
    if now.tilt > peak.tilt { @rising = now }
    return
  }

  @streak += 1
  @rocks.push(Rock { peak, place: @streak })
  @rising = lean
}

// Compares a rock with the one or two before it in its waddle, unless it's the first.
pub fn Gauge.compare(self, index: Size) -> Comparison? {
  require index < @rocks.size

  claim (result is none) == (@rocks[index].place == 1)
  spec recent = @rocks[index + 1 - min(@rocks[index].place, 3)..index]
  claim if result is some(found) { is_true_of(found, @rocks[index], recent) }
  claim if result is some(found) { is_fair(found.trend, @rocks[index], recent) }

  if @rocks[index].place == 1 { return none }
  earlier = @rocks[index - 1].peak.tilt
  later = @rocks[index].peak.tilt

  // Successive rocks are on opposite wheels, so a load that has slid makes every other one steeper.
  if @rocks[index].place > 2 {
    earliest = @rocks[index - 2].peak.tilt
    if min(earliest, earlier) < later < max(earliest, earlier) {
      return Comparison { earliest, earlier, later, trend: :uneven }
    }
  }

  trend: Trend = if later > earlier {
    :growing
  } else if later < earlier {
    :fading
  } else {
    :steady
  }

  Comparison { earlier, later, trend }
}

// `recent` has the one or two rocks of the same waddle that came just before `latest`.
spec fn is_true_of(found: Comparison, latest: Rock, recent: [Rock]) -> Bool {
  [.., before] = recent else return false
  is_between = recent.any(rock => rock.peak.tilt < latest.peak.tilt)
    and recent.any(rock => rock.peak.tilt > latest.peak.tilt)
  found.earliest == (if is_between { some(recent[0].peak.tilt) } else { none })
    and found.earlier == before.peak.tilt
    and found.later == latest.peak.tilt
    and (found.trend == :uneven) == is_between
    and (found.trend == :growing) == (not is_between and latest.peak.tilt > before.peak.tilt)
    and (found.trend == :fading) == (not is_between and latest.peak.tilt < before.peak.tilt)
}

// Nobody is warned just after a steeper rock, or reassured just after a gentler one.
spec fn is_fair(trend: Trend, latest: Rock, recent: [Rock]) -> Bool {
  every rock in recent {
    (trend != :growing or rock.peak.tilt <= latest.peak.tilt)
      and (trend != :fading or rock.peak.tilt >= latest.peak.tilt)
  }
}

// What the page says of the waddle now.
pub fn Gauge.verdict(self) -> Verdict {
  claim (result is :measured(_)) == (@streak >= 2)
  claim if result is :measured(found) {
    latest = @rocks[@rocks.size - 1]
    recent = @rocks[@rocks.size - min(@streak, 3)..@rocks.size - 1]
    is_true_of(found, latest, recent) and is_fair(found.trend, latest, recent)
  }

  // A bin with a wheel in the air is never called level.
  claim (result is :level) == (@streak == 0 and @rising is none)

  if @streak > 0 and @compare(@rocks.size - 1) is some(found) { return :measured(found) }
  if @streak == 0 and @rising is none { :level } else { :starting }
}

// The greatest tilt that the bin has come back from.
pub fn Gauge.steepest(self) -> Tilt {
  claim every rock in @rocks { rock.peak.tilt <= result }
  claim if @rocks.is_empty() {
    result == 0
  } else {
    any rock in @rocks { rock.peak.tilt == result }
  }

  @rocks.map(rock => rock.peak.tilt).max() else 0
}

// The most rocks that one waddle has had.
pub fn Gauge.longest(self) -> Size {
  claim every rock in @rocks { rock.place <= result }
  claim if @rocks.is_empty() {
    result == 0
  } else {
    any rock in @rocks { rock.place == result }
  }

  @rocks.map(rock => rock.place).max() else 0
}
