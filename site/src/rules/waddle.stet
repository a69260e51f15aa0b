// Measures the waddle. It's told only the bin's tilt, and knows nothing of the pull or the bumps.
//
// A rock lasts from a wheel's lifting to its landing. A waddle is a run of rocks, and ends when the
// bin stays on both wheels.
import ./lane { Side }

// Tilts are measured in tenths of a degree. The page shows them in the same unit, so its verdict
// always agrees with the figures beside it.
pub type Tilt = Size

// What's seen at one tick while a wheel is up. `along` is in millimeters.
pub data Lean { side: Side, tilt: Tilt, along: Int }

// `peak` is the steepest moment of the rock, and `place` is 1 for the first rock of a waddle.
pub data Rock { peak: Lean, place: Size }

pub type Trend = growing | steady | fading
pub data Comparison { earlier: Tilt, later: Tilt, trend: Trend }

// A waddle is `starting` until it has two rocks to compare.
pub type Verdict = level | starting | measured(Comparison)

pub type Gauge {
  // These are all the rocks that have landed, in order.
  pub readonly rocks: List<Rock> = [],

  // This is the steepest moment so far of the rock that's under way, if one is.
  pub readonly rising: Lean? = none,

  // This many of the latest rocks belong to a waddle that's still going.
  pub readonly streak: Size = 0,
}
  claim @streak <= @rocks.size
  claim @streak == 0 or @rocks[@rocks.size - 1].place == @streak
  claim every i, rock in @rocks {
    rock.place == 1 or (i > 0 and rock.place == @rocks[i - 1].place + 1)
  }

pub fn Gauge.new() -> Gauge { Gauge {} }

// Takes one tick's reading, which is none if both wheels are down.
pub fn Gauge.observe(edit self, lean: Lean?) {
  spec has_landed = old @rising is not none and old @rising?.side != lean?.side
  claim @rising?.side == lean?.side

  // A rock is recorded when its wheel lands, and at no other time.
  claim if not has_landed { @rocks == old @rocks }
  claim if has_landed and old @rising is some(peak) {
    @rocks == old @rocks + [Rock { peak, place: @streak }] and @streak == old @streak + 1
  }

  // A rock's tilt is the greatest that was read during it.
  claim if lean is some(now) {
    @rising?.tilt == max(now.tilt, if has_landed { 0 } else { old @rising?.tilt else 0 })
  }

  // A waddle ends just when both wheels are down for a second tick.
  claim if not has_landed {
    @streak == (if old @rising is none and lean is none { 0 } else { old @streak })
  }

  peak = @rising else {
    if lean is none { @streak = 0 }
    @rising = lean
    return
  }

  if lean is some(now) and now.side == peak.side {
    if now.tilt > peak.tilt { @rising = now }
    return
  }

  @streak += 1
  @rocks.push(Rock { peak, place: @streak })
  @rising = lean
}

// Compares a rock with the one before it, unless it's the first of its waddle.
pub fn Gauge.compare(self, index: Size) -> Comparison? {
  require index < @rocks.size

  claim (result is none) == (@rocks[index].place == 1)
  claim if result is some(found) { is_true_of(found, @rocks[index - 1], @rocks[index]) }

  if @rocks[index].place == 1 { return none }
  earlier = @rocks[index - 1].peak.tilt
  later = @rocks[index].peak.tilt
  trend: Trend = if later > earlier {
    :growing
  } else if later < earlier {
    :fading
  } else {
    :steady
  }

  Comparison { earlier, later, trend }
}

spec fn is_true_of(found: Comparison, first: Rock, second: Rock) -> Bool {
  found.earlier == first.peak.tilt
    and found.later == second.peak.tilt
    and (found.trend == :growing) == (second.peak.tilt > first.peak.tilt)
    and (found.trend == :fading) == (second.peak.tilt < first.peak.tilt)
}

// What the page says of the waddle now.
pub fn Gauge.verdict(self) -> Verdict {
  claim (result is :measured(_)) == (@streak >= 2)
  claim if result is :measured(found) {
    is_true_of(found, @rocks[@rocks.size - 2], @rocks[@rocks.size - 1])
  }

  // A bin with a wheel in the air is never called level.
  claim (result is :level) == (@streak == 0 and @rising is none)

  if @streak > 0 and @compare(@rocks.size - 1) is some(found) { return :measured(found) }
  if @streak == 0 and @rising is none { :level } else { :starting }
}

// The greatest tilt that the bin has come back from.
pub fn Gauge.steepest(self) -> Tilt { @rocks.map(rock => rock.peak.tilt).max() else 0 }

// The most rocks that one waddle has had.
pub fn Gauge.longest(self) -> Size { @rocks.map(rock => rock.place).max() else 0 }
