// Each reading is a tilt that's positive while the left wheel is up, and 0 while both are down.
fn measured(readings: [Int]) -> Gauge {
  var gauge = Gauge()
  for along, reading in readings {
    side: Side = if reading > 0 { :left } else { :right }
    gauge.observe(if reading == 0 { none } else { Lean { side, tilt: reading.abs(), along } })
  }

  gauge
}

fn comparing(earlier: Tilt, later: Tilt, trend: Trend) -> Verdict {
  :measured(Comparison { earlier, later, trend })
}

fn uneven(earliest: Tilt, earlier: Tilt, later: Tilt) -> Verdict {
  :measured(Comparison { earliest, earlier, later, trend: :uneven })
}

test "it takes two rocks to say which way a waddle is going" {
  expect measured([0, 0]).verdict() == :level
  expect measured([0, 30]).verdict() == :starting
  expect measured([30, 50, 20, 0, -90]).verdict() == :starting
}

test "the verdict compares the peaks of the last two rocks" {
  expect measured([30, 50, 20, 0, -10, -51, -5, 0]).verdict() == comparing(50, 51, :growing)
  expect measured([95, 0, -90, 0, 89, 0]).verdict() == comparing(90, 89, :fading)
  expect measured([40, 0, -40, 0]).verdict() == comparing(40, 40, :steady)
}

test "a rock that lies between the two before it is uneven" {
  expect measured([50, 0, -90, 0]).verdict() == comparing(50, 90, :growing)
  expect measured([50, 0, -90, 0, 70, 0]).verdict() == uneven(50, 90, 70)
  expect measured([50, 0, -90, 0, 70, 0, -120, 0]).verdict() == comparing(70, 120, :growing)
  expect measured([10, 0, -90, 0, 89, 0]).verdict() == uneven(10, 90, 89)
  expect measured([227, 0, -91, 0, 94, 0]).verdict() == uneven(227, 91, 94)
}

test "a rock that ties with either of the two before it isn't uneven" {
  expect measured([50, 0, -30, 0, 50, 0]).verdict() == comparing(30, 50, :growing)
  expect measured([30, 0, -50, 0, 30, 0]).verdict() == comparing(50, 30, :fading)
  expect measured([50, 0, -30, 0, 30, 0]).verdict() == comparing(30, 30, :steady)
  expect measured([40, 0, -40, 0, 40, 0]).verdict() == comparing(40, 40, :steady)
}

test "a rock that's still under way isn't compared" {
  expect measured([50, 0, -40, 0, 200]).verdict() == comparing(50, 40, :fading)
}

test "a rock isn't compared with one from before the bin settled" {
  expect measured([50, 0, -40, 0, 0]).verdict() == :level
  gauge = measured([50, 0, -40, 0, 0, 70, 0])
  expect gauge.verdict() == :starting and gauge.compare(2) is none
  expect gauge.longest() == 2 and gauge.steepest() == 70
  expect measured([90, 0, 0, -40, 0, 60, 0]).verdict() == comparing(40, 60, :growing)
}

test "a rock that pauses on its way up is still one rock" {
  expect measured([30, 20, 45, 10, 0]).rocks.map(rock => rock.peak.tilt) == [45]
}

test "a gauge that has seen nothing has no records" {
  expect Gauge().longest() == 0 and Gauge().steepest() == 0
}
