// The page's state, and the loop that moves it on.
import extra/sortable
import ./focus
import ./picture/echoes { lifetime }
import ./reel { Reel }
import ./rules/load { Weight }
import ./rules/metronome { Metronome, real_seconds }
import ./rules/pull { Pull }
import ./sound { Noise }
import ./still { Bags, PackedBag, Still, faded }
import ./trophies

// The first pull is brisk and high enough that the first curb starts a waddle that grows.
const first_pull = Pull { pace: 65, handle: 105 }

const first_bags: Bags = [
  PackedBag { id: 3, weight: :light },
  PackedBag { id: 2, weight: :heavy },
  PackedBag { id: 1, weight: :light },
  PackedBag { id: 0, weight: :heavy },
]

// The trip is at its latest moment while the handle is `held` or `loose`.
pub type Mode = loose | held | frozen | replaying

pub var pull = first_pull
var next_bag_id = first_bags.size
pub var reel = Reel(Still.at_gate(first_bags, first_pull))
pub var mode = Mode.loose
pub var is_slow = false

// The echoes have been fading for this many ticks since the bin last moved.
var lapse: Size = 0

pub live trip = @reel.trip_with(@pull)
pub live bags = @reel.bags()
pub live echoes = faded(@reel.shown().echoes, @lapse)

// The echoes are those of the latest landings, one each.
tested claim @echoes.size <= @trip.gauge.rocks.size and every i, echo in @echoes {
  echo.peak == @trip.gauge.rocks[@trip.gauge.rocks.size - @echoes.size + i].peak
}

// An echo that has faded is dropped, which lets the frame loop stop.
tested claim @echoes.all(echo => echo.age < lifetime)

// This goes up whenever the pictures need to be painted again.
pub var revision = 0

pub live ending = @reel.shown().trip.ending()
pub live is_held = @mode == :held
pub live has_moved = @reel.recording.length() > 0

live is_moving = match @mode {
  :loose => @ending is none and not @reel.shown().trip.bin.is_at_rest()
  :held | :replaying => true
  :frozen => false
}

pub live is_at_gate = @reel.moment() == 0 and not @is_moving
live is_parked = @mode is :loose | :frozen and @reel.shown().trip.bin.is_at_rest()
pub live can_pack = @ending is not none or @is_parked
pub live can_add_bag = @can_pack and @bags.size < load.max_bags

pub fn add_bag(weight: Weight) {
  if not @can_add_bag { return }
  pack([PackedBag { id: @next_bag_id, weight }] + @bags)
  @next_bag_id += 1
}

pub fn remove_bag(id: Int) {
  if @can_pack { pack(@bags.filter(bag => bag.id != id)) }
}

// The list reports no move for a bag that's dropped where it was lifted.
pub fn move_bag(move: sortable.Move<Int>) {
  if not @can_pack { return }
  var moved = copy @bags
  move.apply(edit moved, bag => bag.id)
  pack(moved)
}

fn pack(packed: Bags) {
  if @ending is not none or @is_at_gate { return start_over_with(packed) }
  @reel.repack(packed)
  @revision += 1
}

pub fn take_handle() {
  // Towing on from the very start begins an ordinary trip.
  if @ending is not none or @reel.moment() == 0 { start_over() }
  @reel.discard_what_followed()
  sound.wake()
  focus.leave_slider()
  @mode = :held
  @revision += 1
}

pub fn let_go() {
  if @is_held { @mode = :loose }
}

pub fn take_or_let_go() {
  if @is_held { let_go() } else { take_handle() }
}

pub fn toggle_slow_motion() { @is_slow = not @is_slow }

pub fn set_pull(chosen: Pull) {
  if @mode == :replaying { freeze_at(@reel.moment()) }
  @pull = chosen

  // A trip's start has the pull that it sets off with.
  if not @has_moved { @reel.start_over(Still.at_gate(@bags, chosen)) }
  @revision += 1
}

pub fn start_over() { start_over_with(@bags) }

fn start_over_with(packed: Bags) {
  @reel.start_over(Still.at_gate(packed, @pull))
  @mode = :loose
  @revision += 1
}

pub fn pick(step: Size) {
  if @has_moved { freeze_at(@reel.recording.moment_of(step)) }
}

pub fn replay_or_freeze() {
  if not @has_moved { return }
  if @mode == :replaying {
    freeze_at(@reel.moment())
  } else {
    freeze_at(if @reel.is_at_latest() { 0 } else { @reel.moment() })
    sound.wake()
    @mode = :replaying
  }
}

fn freeze_at(moment: Size) {
  @reel.look_at(moment)
  @pull = @reel.shown().pull
  @lapse = 0
  @mode = :frozen
  @revision += 1
}

task play {
  run while @is_moving or (@mode != :frozen and not @echoes.is_empty())

  var metronome = Metronome(microseconds(await Window.next_frame()))
  loop {
    now = microseconds(await Window.next_frame())
    ticks = metronome.ticks_due(now, @is_slow)
    @lapse += ticks
    for i in 0..ticks {
      if @is_moving { tick(real_seconds(i, @is_slow)) }
    }

    @revision += 1
  }
}

fn microseconds(milliseconds: F64) -> Size {
  (milliseconds * 1000.0).round().to_int_clamped(0, Size.largest())
}

// A frame's ticks are all run at once, so their sounds are spread out again by a delay.
fn tick(delay: F64) {
  noises = if @mode == :replaying { replay_tick() } else { tow_tick() }
  for noise in noises { sound.play(noise, delay) }
}

fn tow_tick() -> List<Noise> {
  noises = @reel.tow(@pull, @is_held, replace(edit @lapse, 0))
  if @ending is not none {
    @mode = :loose
    trophies.remember(@reel.recording.dares_won())
  }

  noises
}

fn replay_tick() -> List<Noise> {
  claim never uses tow_tick

  noises = @reel.replay(replace(edit @lapse, 0))
  @pull = @reel.shown().pull
  if @reel.is_at_latest() { @mode = :frozen }
  noises
}
