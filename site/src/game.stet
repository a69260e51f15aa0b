// The page's state, and the loop that moves it on.
import extra/sortable
import ./commotion
import ./picture/echoes { Echo, lifetime }
import ./results
import ./rules/bin { tick_seconds }
import ./rules/load { Weight }
import ./rules/metronome { Metronome, real_seconds }
import ./rules/pull { Pull }
import ./rules/tow { Tow }
import ./sound

// The first pull is brisk and high enough that the first curb starts a waddle that grows.
const first_pull = Pull { pace: 65, handle: 105 }

pub data PackedBag { key id: Int, weight: Weight }

// The bags are listed from the top down, as the page shows them.
const first_bags: List<PackedBag> = [
  PackedBag { id: 3, weight: :light },
  PackedBag { id: 2, weight: :heavy },
  PackedBag { id: 1, weight: :light },
  PackedBag { id: 0, weight: :heavy },
]

pub var pull = first_pull
pub var bags = first_bags
var next_bag_id = first_bags.size
pub var trip = new_trip(first_bags, first_pull)
pub var is_held = false
pub var is_slow = false
pub var echoes: List<Echo> = []

// The echoes are those of the latest landings, one each.
tested claim @echoes.size <= @trip.gauge.rocks.size and every i, echo in @echoes {
  echo.peak == @trip.gauge.rocks[@trip.gauge.rocks.size - @echoes.size + i].peak
}

// An echo that has faded is dropped, which lets the frame loop stop.
tested claim @echoes.all(echo => echo.age < lifetime)

// This goes up whenever the pictures need to be painted again.
pub var revision = 0

pub live ending = @trip.ending()
live is_moving = @ending is none and (@is_held or not @trip.bin.is_at_rest())
pub live is_at_gate = @trip.bin.along == 0.0 and not @is_held
pub live can_pack = @ending is not none or @is_at_gate
pub live can_add_bag = @can_pack and @bags.size < load.max_bags

fn new_trip(packed: [PackedBag], chosen: Pull) -> Tow {
  Tow(packed.reversed().map(bag => bag.weight), chosen)
}

pub fn add_bag(weight: Weight) {
  if not @can_add_bag { return }
  @bags.insert(0, PackedBag { id: @next_bag_id, weight })
  @next_bag_id += 1
  start_over()
}

pub fn remove_bag(id: Int) {
  if not @can_pack { return }
  @bags.retain(bag => bag.id != id)
  start_over()
}

pub fn move_bag(move: sortable.Move<Int>) {
  if not @can_pack { return }
  move.apply(edit @bags, bag => bag.id)
  start_over()
}

pub fn take_handle() {
  if @ending is not none { start_over() }
  sound.wake()
  @is_held = true
}

pub fn let_go() { @is_held = false }

pub fn take_or_let_go() {
  if @is_held { let_go() } else { take_handle() }
}

pub fn toggle_slow_motion() { @is_slow = not @is_slow }

pub fn set_pull(chosen: Pull) {
  @pull = chosen
  @trip.rest_handle(chosen)
  @revision += 1
}

pub fn start_over() {
  @trip = new_trip(@bags, @pull)
  @is_held = false
  @echoes = []
  @revision += 1
}

task play {
  run while @is_moving or not @echoes.is_empty()

  var metronome = Metronome(microseconds(await Window.next_frame()))
  loop {
    now = microseconds(await Window.next_frame())
    ticks = metronome.ticks_due(now, @is_slow)
    for edit echo in @echoes { echo.age += F64(ticks) * tick_seconds }
    @echoes.retain(echo => echo.age < lifetime)
    for i in 0..ticks {
      if @is_moving { tick(real_seconds(i, @is_slow)) }
    }

    @revision += 1
  }
}

fn microseconds(milliseconds: F64) -> Size {
  (milliseconds * 1000.0).round().to_int_clamped(0, Size.largest())
}

// A frame's ticks are all run at once, so their sounds are spread out again by a delay.
fn tick(delay: F64) {
  for noise in commotion.tick(edit @trip, edit @echoes, @pull, @is_held) {
    sound.play(noise, delay)
  }

  if @ending is not none {
    @is_held = false
    results.remember(@trip)
  }
}
