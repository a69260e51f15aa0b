// How a towed bin moves. Lengths are in meters, and angles in radians.
//
// The bin rocks like a block: it pivots on one wheel, and loses a little spin at each landing. What
// makes it waddle is that a leaning bin steers. The wheel that's still down swerves, and the swerve
// throws the load sideways, harder the faster the bin is going. With a high handle that throw is in
// time with the rocking and feeds it. With a low one it's against the rocking, and calms it.
import math { pi }
import ./lane { Bump, Side }
import ./lid { Lid }
import ./load { Load }
import ./pull { Pull }

pub const ticks_a_second = 240
pub const tick_seconds = 1.0 / F64(ticks_a_second)
pub const half_track = 0.27
pub const wheel_radius = 0.12

const gravity = 9.81
const lying_flat = pi / 2.0

// Nothing can save a bin that leans this far.
pub const past_saving = 0.85

// A landing leaves this share of the spin, unless that's too little to lift the other wheel.
const spin_kept = 0.9
const least_spin = 0.38

// At this height the pull neither feeds nor calms the rocking.
const neutral_handle = 0.72
const steer_per_meter = 2.8

// Past about this tilt the wheel skids and steers no further, so a waddle can level off.
const skid_tilt = 0.14

// The bin swings back into line behind the hand over about this distance.
const trailing_distance = 0.9

pub data Bin {
  load: Load,
  handle: F64,
  lid: Lid = Lid {},
  along: F64 = 0.0,
  speed: F64 = 0.0,

  // How far to the left of the lane's middle the axle has swerved.
  sway: F64 = 0.0,

  // The tilt is positive while the left wheel is up, and the spin is how fast it's changing.
  tilt: F64 = 0.0,
  spin: F64 = 0.0,
}

// The wheel that's off the ground, if there is one.
pub fn Bin.lifted(self) -> Side? {
  if @tilt > 0.0 { :left } else if @tilt < 0.0 { :right } else { none }
}

pub fn Bin.touches(self, side: Side) -> Bool {
  // A wheel touches just when there's no gap under it.
  claim result == not (side.sign * @tilt > 0.0)

  @lifted() != side
}

pub fn Bin.is_at_rest(self) -> Bool {
  @speed == 0.0 and @tilt == 0.0 and @spin == 0.0 and @lid.is_shut()
}

pub fn Bin.is_falling(self) -> Bool { @tilt.abs() > past_saving }
pub fn Bin.is_flat(self) -> Bool { @tilt.abs() >= lying_flat and @speed == 0.0 }

// This runs from 0, for a bin that may yet come back, to 1 for one that's on its side.
pub fn Bin.fallenness(self) -> F64 {
  ((@tilt.abs() - past_saving) / (lying_flat - past_saving)).clamp(0.0, 1.0)
}

// How far open the lid is seen to be, in radians. A fall throws it wide.
pub fn Bin.lid_opening(self) -> F64 {
  if @is_falling() { max(@lid.angle, 2.2 * @fallenness()) } else { @lid.angle }
}

// Which way the wheels point, to the left of straight ahead.
pub fn Bin.heading(self) -> F64 {
  @steer() * skid_tilt * (@tilt / skid_tilt).tanh() - @sway / trailing_distance
}

// Where a wheel is while it's on the ground, along the lane and across it.
pub fn Bin.wheel_place(self, side: Side) -> (F64, F64) {
  reach = side.sign * half_track
  (@along - reach * @heading().sin(), @sway + reach * @heading().cos())
}

fn Bin.steer(self) -> F64 { steer_per_meter * (@handle - neutral_handle) }

// Moves the bin on by one tick. If nobody is towing it, it's brought to a stop.
pub fn Bin.advance(edit self, pull: Pull, is_towed: Bool = true) {
  // The lid claps only as it's seen to shut.
  claim @lid.claps == old @lid.claps or @lid_opening() == 0.0
  claim @load.weights() == old @load.weights()

  from = @along
  @follow(pull, is_towed)
  for bump in lane.bumps_between(from, @along) { @knock(bump) }

  swerve = @swerve()
  @sway += @speed * @heading() * tick_seconds
  @load.slide(-@tilt.sin() - swerve / gravity, tick_seconds)
  @rock(swerve)

  // The lid of a falling bin never swings shut.
  if not @is_falling() { @lid.swing(@handle - wheel_radius, tick_seconds) }
  @rest_handle(pull)
}

// No ticks pass while the bin stands still, so its handle goes straight to the height that's
// chosen.
pub fn Bin.rest_handle(edit self, pull: Pull) {
  if @is_at_rest() { @handle = pull.handle_meters() }
}

// A person takes a moment to change pace, or to move their hand.
fn Bin.follow(edit self, pull: Pull, is_towed: Bool) {
  wanted = if is_towed and not @is_falling() { pull.meters_a_second() } else { 0.0 }
  @speed = approach(@speed, wanted, rate: if wanted > @speed { 2.0 } else { 3.5 })
  @handle = approach(@handle, pull.handle_meters(), rate: 0.9)
  @along += @speed * tick_seconds
}

fn approach(now: F64, wanted: F64, rate: F64) -> F64 {
  wanted.clamp(now - rate * tick_seconds, now + rate * tick_seconds)
}

// A wheel that's in the air sails over a bump.
fn Bin.knock(edit self, bump: Bump) {
  if not @touches(bump.side) { return }
  lightness = (30.0 / F64(@load.kilograms())).pow(0.25)
  @spin += bump.side.sign * bump.obstacle.force * @speed.pow(0.7) * lightness
}

// The axle's acceleration to the left, which is its speed times how fast the wheels are turning.
fn Bin.swerve(self) -> F64 {
  grip = 1.0 - (@tilt / skid_tilt).tanh().powi(2)
  @speed * (@steer() * grip * @spin - @speed * @heading() / trailing_distance)
}

fn Bin.rock(edit self, swerve: F64) {
  if @tilt == 0.0 and @spin.abs() < least_spin {
    @spin = 0.0
    return
  }

  lean = if @tilt == 0.0 { @spin.sign() } else { @tilt.sign() }
  @spin += @spin_gain(lean, swerve) * tick_seconds
  if @is_falling() { @spin = lean * max(lean * @spin, least_spin) }
  @tilt += @spin * tick_seconds
  if @tilt * lean <= 0.0 {
    // Both wheels are down for one tick, however fast the bin is rocking.
    @tilt = 0.0
    @spin *= spin_kept
    @lid.jolt(@spin.abs())
  } else if @tilt.abs() >= lying_flat {
    @tilt = lean * lying_flat
    @spin = 0.0
  }
}

// How fast the spin changes while the bin is up on one wheel. `lean` is the sign of its tilt.
fn Bin.spin_gain(self, lean: F64, swerve: F64) -> F64 {
  height = @load.center_height()
  from_wheel = lean * half_track + @load.center_offset()
  righting = gravity * (from_wheel * @tilt.cos() - height * @tilt.sin())
  throw = 0.8 * height * swerve
  inertia = 0.06 + half_track * half_track + height * height
  wrist_drag = 0.1 * @spin
  (throw - righting) / inertia - wrist_drag
}
