// The page's state, and the loop that moves it on.
import ./rules/bin { tick_seconds }
import ./rules/load { Weight }
import ./rules/pull { Pull }
import ./rules/tow { Tow }

// The first pull is brisk and high enough that the first curb starts a waddle that grows.
const first_pull = Pull { pace: 65, handle: 105 }
const first_bags: List<Weight> = [:heavy, :light, :heavy, :light]

pub var pull = first_pull
pub var trip = Tow(first_bags, first_pull)
pub var is_held = false

// This goes up whenever the pictures need to be painted again.
pub var revision = 0

pub live ending = @trip.ending()
live is_moving = @ending is none and (@is_held or not @trip.bin.is_at_rest())

pub fn take_handle() { @is_held = @ending is none }
pub fn let_go() { @is_held = false }

pub fn start_over() {
  @trip = Tow(first_bags, @pull)
  @is_held = false
  @revision += 1
}

task play {
  run while @is_moving

  var last_frame = await Window.next_frame(), owed_seconds = 0.0
  loop {
    now = await Window.next_frame()

    // A hidden tab gets no frames, so a long gap counts as a short one.
    owed_seconds += min(now - last_frame, 100.0) / 1000.0
    last_frame = now
    while owed_seconds >= tick_seconds {
      @trip.tick(@pull, @is_held)
      owed_seconds -= tick_seconds
    }

    @revision += 1
  }
}
