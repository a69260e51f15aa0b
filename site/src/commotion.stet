// What one tick of a trip gives the page to show and to sound.
import ./picture/echoes { Echo }
import ./rules/pull { Pull }
import ./rules/tow { Tow, has_landed }
import ./sound { Noise }

// Moves the trip on by one tick, adds an echo if a wheel lands, and returns the noises to play.
pub fn tick(edit trip: Tow, edit shown: List<Echo>, chosen: Pull, is_held: Bool) -> List<Noise> {
  claim Tow.tick.calls.size == 1

  // A landing is one echo and one clack, both of the rock that it ends. Nothing else is either.
  claim result.count(noise => noise is :clack(_)) == trip.clacks() - old trip.clacks()
  claim if has_landed(old trip.bin, trip.bin) {
    old trip.gauge.rising is some(peak)
      and identical(shown, old shown + [Echo.of(peak, trip.bin)])
      and result.has(:clack(peak))
  } else {
    identical(shown, old shown)
  }

  // A clap is heard only from a lid that's seen to be shut.
  claim if result.has(:clap) { trip.bin.lid_opening() == 0.0 }

  // The bags stay in the bin, and in order.
  claim trip.bin.load.weights() == old trip.bin.load.weights()

  clacks = trip.clacks()
  claps = copy trip.bin.lid.claps
  was_on_its_side = trip.bin.fallenness() == 1.0
  trip.tick(chosen, is_held)

  var noises = List<Noise>()
  if trip.clacks() > clacks and trip.gauge.rocks.last() is some(rock) {
    noises.push(:clack(rock.peak))
    shown.push(Echo.of(rock.peak, trip.bin))
  }

  if trip.bin.lid.claps > claps { noises.push(:clap) }
  if trip.bin.fallenness() == 1.0 and not was_on_its_side { noises.push(:crash) }
  noises
}
