// One trip down the lane. It ties the tracks, the clacks and the gauge to the bin that they record.
import ./bin { Bin, tick_seconds }
import ./lane { Side }
import ./load { Load }
import ./pull { Pull }
import ./track { Spot, Track }
import ./waddle { Gauge, Lean, Rock }

pub type Ending = arrived | toppled

pub type Tow {
  pub readonly bin: Bin,
  pub readonly left: Track,
  pub readonly right: Track,
  pub readonly gauge: Gauge,

  // The clock stops at the end of the lane, or as the bin falls.
  timed_ticks: Size = 0,
}
  claim @left.is_down == @bin.touches(:left) and @right.is_down == @bin.touches(:right)
  claim @gauge.rising?.side == @bin.lifted()
  // Every clack ends one measured rock, and every rock ends in one clack.
  claim @gauge.rocks.size == @left.clacks + @right.clacks
  // The gauge has read every tick once, and saw a wheel up just when that wheel's track did.
  claim @gauge.readings.size == @left.history.size and @left.history.size == @right.history.size
  claim every tick, reading in @gauge.readings {
    (reading?.side == :left) == (@left.history[tick] is none)
      and (reading?.side == :right) == (@right.history[tick] is none)
  }

pub fn Tow.new(packed: Load, pull: Pull) -> Tow {
  claim result.clacks() == 0 and result.gauge.readings == [none]
  claim rests_as_chosen(result.bin, pull) and identical(result.bin.load, packed)

  parked = Bin { load: packed, handle: pull.handle_meters() }
  Tow {
    left: Track(spot_under(parked, :left)),
    right: Track(spot_under(parked, :right)),
    gauge: Gauge(),
    bin: parked,
  }
}

pub fn Tow.track(self, side: Side) -> read Track {
  claim identical(result, match side {
    :left => @left
    :right => @right
  })

  claim result.is_down == @bin.touches(side)

  if side == :left { @left } else { @right }
}

pub fn Tow.clacks(self) -> Int {
  claim result == track.landings(@left.history) + track.landings(@right.history)

  @left.clacks + @right.clacks
}

// The trip's clock. The page shows it, and judges the dares, to the nearest tenth of a second.
pub fn Tow.time_in_tenths(self) -> Size {
  (F64(@timed_ticks) * tick_seconds * 10.0).round().to_int_clamped(0, 1_000_000_000)
}

pub fn Tow.ending(self) -> Ending? {
  // The dares' claims take this answer on trust, so it's said here in plain figures.
  spec is_still = @bin.speed == 0.0 and @bin.spin == 0.0 and @bin.lid.is_shut()
  claim (result == :arrived) == (@bin.along >= 60.0 and @bin.tilt == 0.0 and is_still)
  claim if result == :toppled { @bin.tilt.abs() > 1.57 }

  if @bin.is_flat() { return :toppled }
  if @bin.along >= lane.length and @bin.is_at_rest() { :arrived } else { none }
}

pub fn Tow.rest_handle(edit self, pull: Pull) {
  claim identical(self, Tow { ..old self, bin: Bin { ..old @bin, handle: @bin.handle } })
  claim rests_as_chosen(@bin, pull)
  claim @bin.is_at_rest() or identical(self, old self)

  @bin.rest_handle(pull)
}

pub fn Tow.repack(edit self, packed: Load) {
  // No bag is added, taken out or reordered while the bin is moving.
  proved require @bin.speed == 0.0 and @bin.tilt == 0.0 and @bin.spin == 0.0 and @bin.lid.is_shut()
  proved require packed.is_centered()

  // Only the load changes, so the bin's place, the tracks, the rocks and the clock don't.
  claim identical(self, Tow { ..old self, bin: Bin { ..old @bin, load: @bin.load } })
  claim identical(@bin.load, packed) and @bin.load.is_centered()

  @bin.load = packed
}

// Moves the trip on by one tick. `is_held` says whether the player has hold of the handle.
pub fn Tow.tick(edit self, pull: Pull, is_held: Bool) {
  // The bin takes one step, and the tracks and the gauge are each told the truth about it, once.
  claim Bin.advance.calls.size == 1
  claim @gauge.readings == old @gauge.readings + [lean_of(@bin)]
  claim @left.history == old @left.history + [contact(@bin, :left)]
  claim @right.history == old @right.history + [contact(@bin, :right)]

  // Said without the tracks: the count goes up by one just when a wheel that was up is down.
  claim @clacks() == old @clacks() + (if has_landed(old @bin, @bin) { 1 } else { 0 })

  // Said without the readings: a landing adds its rock to the waddle, which ends just when the bin
  // stays on both wheels.
  claim if has_landed(old @bin, @bin) {
    old @gauge.rising is some(peak)
      and @gauge.streak == old @gauge.streak + 1
      and @gauge.rocks == old @gauge.rocks + [Rock { peak, place: @gauge.streak }]
  } else {
    @gauge.streak == (if has_settled(old @bin, @bin) { 0 } else { old @gauge.streak })
      and @gauge.rocks == old @gauge.rocks
  }

  // The gauge never reads less than the bin's tilt, and reads nothing but its tilt.
  claim if @gauge.rising is some(peak) {
    peak.tilt >= measured_tilt(@bin)
      and (peak.tilt == measured_tilt(@bin) or peak == old @gauge.rising)
  }

  // No tick will follow one that leaves the bin at rest.
  claim rests_as_chosen(@bin, pull)

  // The bags may slide, but they stay in the bin, and in order.
  claim @bin.load.weights() == old @bin.load.weights()

  is_on_the_way = @bin.along < lane.length and not @bin.is_falling()
  if is_on_the_way and (is_held or not @bin.is_at_rest()) { @timed_ticks += 1 }
  @bin.advance(pull, is_towed: is_held and is_on_the_way)
  @left.record(contact(@bin, :left))
  @right.record(contact(@bin, :right))
  @gauge.observe(lean_of(@bin))
}

pub spec fn Tow.differs_only_in_load_and_handle(self, other: Tow) -> Bool {
  identical(self, Tow { ..other, bin: Bin { ..other.bin, load: @bin.load, handle: @bin.handle } })
}

// A bin that stands still is seen with its handle at the height that the player chose.
spec fn rests_as_chosen(towed: Bin, pull: Pull) -> Bool {
  not towed.is_at_rest() or identical(towed.handle, F64(pull.handle) / 100.0)
}

pub spec fn has_landed(before: Bin, after: Bin) -> Bool {
  before.lifted() is some(side) and after.touches(side)
}

spec fn has_settled(before: Bin, after: Bin) -> Bool {
  before.lifted() is none and after.lifted() is none
}

fn contact(towed: Bin, side: Side) -> Spot? {
  claim (result is none) == (side.sign * towed.tilt > 0.0)
  claim result is none or result == spot_under(towed, side)

  if towed.touches(side) { spot_under(towed, side) } else { none }
}

fn spot_under(towed: Bin, side: Side) -> Spot {
  (along, across) = towed.wheel_place(side)
  Spot { along: millimeters(along), across: millimeters(across) }
}

fn lean_of(towed: Bin) -> Lean? {
  claim result?.side == towed.lifted()
  claim if result is some(lean) {
    lean.tilt == measured_tilt(towed) and lean.along == millimeters(towed.along)
  }

  Lean { side: try towed.lifted(), tilt: measured_tilt(towed), along: millimeters(towed.along) }
}

fn measured_tilt(towed: Bin) -> waddle.Tilt {
  // It's the nearest tenth of a degree, whichever way the bin leans.
  claim if towed.tilt.abs() <= 1.5708 {
    (F64(result) - towed.tilt.abs() * 572.957795).abs() <= 0.501
  }

  (towed.tilt.abs().to_degrees() * 10.0).round().to_int_clamped(0, 900)
}

fn millimeters(meters: F64) -> Int { (meters * 1000.0).round().to_int_clamped() }
