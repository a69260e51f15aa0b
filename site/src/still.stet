// One moment of a trip, and how it leads to the next.
import ./commotion
import ./picture/echoes { Echo, lifetime }
import ./rules/bin { tick_seconds }
import ./rules/load { Load, Weight }
import ./rules/pull { Pull }
import ./rules/tow { Tow }
import ./sound { Noise }

pub data PackedBag { key id: Int, weight: Weight }

// The page's list. It runs from the top down, as its rows do, so that a row's place is its index.
// The physics has a `Load`, which runs the other way, and `load_of` turns the one into the other.
pub type Bags = List<PackedBag>

fn load_of(bags: Bags) -> Load { Load.from_the_bottom(bags.reversed().map(bag => bag.weight)) }

// All that the page shows of a moment. `bags` and `pull` are those that the bin came there with.
pub type Still {
  pub readonly trip: Tow,
  pub readonly bags: Bags,
  pub readonly pull: Pull,
  pub readonly echoes: List<Echo> = [],
}
  claim is_listed(@trip, @bags)

// Whether the list has just the bags that are in the bin, from the top down.
pub spec fn is_listed(trip: Tow, bags: Bags) -> Bool {
  trip.bin.load.weights() == bags.reversed().map(bag => bag.weight)
}

// All that one tick is given. `lapse` is how long the echoes have been fading since the tick
// before, in ticks. They fade a frame at a time, and carry on while the bin is parked.
// `repacked` has the new bags, if the bin was repacked while it stood there.
pub data Cue { pull: Pull, is_held: Bool, lapse: Size, repacked: Bags? = none }

pub fn Still.at_gate(bags: Bags, chosen: Pull) -> Still {
  Still { trip: Tow(load_of(bags), chosen), bags, pull: chosen }
}

// Moves on by one tick, and returns the noises that it makes.
pub fn Still.advance(edit self, cue: Cue) -> List<Noise> {
  // The echoes have no say in the trip.
  claim identical(@trip, towed(old @trip, cue.repacked, cue.pull, cue.is_held))
  claim @pull == cue.pull and @bags == bags_after(old self, cue)
  claim result.count(noise => noise is :clack(_)) == @trip.clacks() - old @trip.clacks()

  @echoes = faded(@echoes, cue.lapse)
  @pull = cue.pull
  if cue.repacked is some(bags) and @trip.bin.is_at_rest() {
    @bags = bags
    @trip.repack(load_of(bags))
  }

  // A parked bin's handle may have been moved since the tick before.
  @trip.rest_handle(cue.pull)
  commotion.tick(edit @trip, edit @echoes, cue.pull, cue.is_held)
}

// A bin that's moving keeps its bags.
pub spec fn bags_after(before: Still, cue: Cue) -> Bags {
  if before.trip.bin.is_at_rest() { cue.repacked else before.bags } else { before.bags }
}

// A claim can't call a function that edits, so it calls these two.
pub fn Still.advanced(self, cue: Cue) -> Still {
  var next = copy self
  _ = next.advance(cue)
  next
}

pub fn towed(trip: Tow, repacked: Bags?, chosen: Pull, is_held: Bool) -> Tow {
  var next = copy trip
  if repacked is some(bags) and trip.bin.is_at_rest() { next.repack(load_of(bags)) }
  next.rest_handle(chosen)
  next.tick(chosen, is_held)
  next
}

// A bin that stands still is seen with the bags and the handle's height that are chosen now.
pub fn Still.trip_with(self, repacked: Bags?, chosen: Pull) -> Tow {
  proved require repacked is none or @trip.bin.is_at_rest()

  var seen = copy @trip
  if repacked is some(bags) { seen.repack(load_of(bags)) }
  seen.rest_handle(chosen)
  seen
}

// The echoes that are left after this many ticks.
pub fn faded(shown: [Echo], lapse: Size) -> List<Echo> {
  shown
    .map(echo => Echo { ..echo, age: echo.age + F64(lapse) * tick_seconds })
    .filter(echo => echo.age < lifetime)
}
