// The page's state, and the loop that moves it on.
import ./rules/bin { tick_seconds }
import ./rules/load { Weight }
import ./rules/pull { Pull }
import ./rules/tow { Tow }

// The first pull is brisk and high enough that the first curb starts a waddle that grows.
const first_pull = Pull { pace: 65, handle: 105 }
const first_bags: List<Weight> = [:heavy, :light, :heavy, :light]

pub var pull = first_pull
pub var trip = Tow(first_bags, first_pull)
pub var is_held = false
pub var is_slow = false

// This goes up whenever the pictures need to be painted again.
pub var revision = 0

pub live ending = @trip.ending()
live is_moving = @ending is none and (@is_held or not @trip.bin.is_at_rest())

pub fn take_handle() {
  if @ending is not none { start_over() }
  @is_held = true
}

pub fn let_go() { @is_held = false }

pub fn take_or_let_go() {
  if @is_held { let_go() } else { take_handle() }
}

pub fn toggle_slow_motion() { @is_slow = not @is_slow }

pub fn set_pull(chosen: Pull) {
  @pull = chosen
  @trip.rest_handle(chosen)
  @revision += 1
}

pub fn start_over() {
  @trip = Tow(first_bags, @pull)
  @is_held = false
  @revision += 1
}

task play {
  run while @is_moving

  var last_frame = await Window.next_frame(), owed_seconds = 0.0
  loop {
    now = await Window.next_frame()

    // A hidden tab gets no frames, so a long gap counts as a short one.
    owed_seconds += min(now - last_frame, 100.0) / (if @is_slow { 4000.0 } else { 1000.0 })
    last_frame = now
    while owed_seconds >= tick_seconds {
      @trip.tick(@pull, @is_held)
      owed_seconds -= tick_seconds
    }

    @revision += 1
    if @ending is not none { @is_held = false }
  }
}
