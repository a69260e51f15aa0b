// One moment of a trip, and how it leads to the next.
import ./commotion
import ./picture/echoes { Echo, lifetime }
import ./rules/bin { tick_seconds }
import ./rules/load { Weight }
import ./rules/pull { Pull }
import ./rules/tow { Tow }
import ./sound { Noise }

// All that the page shows of a moment. `pull` is the one that brought the bin there.
pub data Still { trip: Tow, pull: Pull, echoes: List<Echo> = [] }

// All that one tick is given. `lapse` is how long the echoes have been fading since the tick
// before, in ticks. They fade a frame at a time, and carry on while the bin is parked.
pub data Cue { pull: Pull, is_held: Bool, lapse: Size }

// The bags are listed from the bottom up.
pub fn Still.at_gate(bags: [Weight], chosen: Pull) -> Still {
  Still { trip: Tow(bags, chosen), pull: chosen }
}

// Moves on by one tick, and returns the noises that it makes.
pub fn Still.advance(edit self, cue: Cue) -> List<Noise> {
  // The echoes have no say in the trip.
  claim identical(@trip, towed(old @trip, cue.pull, cue.is_held)) and @pull == cue.pull
  claim result.count(noise => noise is :clack(_)) == @trip.clacks() - old @trip.clacks()

  @echoes = faded(@echoes, cue.lapse)
  @pull = cue.pull

  // A parked bin's handle may have been moved since the tick before.
  @trip.rest_handle(cue.pull)
  commotion.tick(edit @trip, edit @echoes, cue.pull, cue.is_held)
}

// A claim can't call a function that edits, so it calls these two.
pub fn Still.advanced(self, cue: Cue) -> Still {
  var next = copy self
  _ = next.advance(cue)
  next
}

pub fn towed(trip: Tow, chosen: Pull, is_held: Bool) -> Tow {
  var next = copy trip
  next.rest_handle(chosen)
  next.tick(chosen, is_held)
  next
}

// A bin that stands still is seen with its handle at the height that's chosen now.
pub fn Still.trip_with(self, chosen: Pull) -> Tow {
  var seen = copy @trip
  seen.rest_handle(chosen)
  seen
}

// The echoes that are left after this many ticks.
pub fn faded(shown: [Echo], lapse: Size) -> List<Echo> {
  shown
    .map(echo => Echo { ..echo, age: echo.age + F64(lapse) * tick_seconds })
    .filter(echo => echo.age < lifetime)
}
