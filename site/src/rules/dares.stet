// Things to try. None counts unless the bin reaches the end of the lane upright.
import ./lane
import ./neighbors
import ./tow { Tow }

pub table Dare | title: Str     | task: Str {
  deliver      | "Bins out"     | "Reach the finish upright."
  tiptoe       | "Tiptoe"       | "Wake nobody, and take 28 s or less."
  dance        | "Long dance"   | "Keep one waddle going for 50 rocks."
  brink        | "On the brink" | "Come back from a tilt of 25°."
  chorus       | "Dawn chorus"  | "Wake all ten houses, with rocks of 7°."
}

pub fn won_by(trip: Tow) -> List<Dare> {
  // These are the figures that the tasks above give the player.
  spec has_arrived = trip.ending() == :arrived
  spec rocks = trip.gauge.rocks
  claim result.has(:deliver) == has_arrived
  claim result.has(:tiptoe)
    == (has_arrived and neighbors.count_awake(rocks) == 0 and trip.time_in_tenths() <= 280)
  claim result.has(:dance) == (has_arrived and rocks.any(rock => rock.place >= 50))
  claim result.has(:brink) == (has_arrived and rocks.any(rock => rock.peak.tilt >= 250))
  claim result.has(:chorus) == (has_arrived and neighbors.count_awake(rocks) == 10)

  // Nothing is won short of the finish, or by a bin that isn't standing on both wheels.
  claim result.is_empty() or (trip.bin.along >= lane.length and trip.bin.lifted() is none)

  if trip.ending() != :arrived { return [] }
  Dare.all.filter(dare => is_met(dare, trip))
}

fn is_met(dare: Dare, trip: Tow) -> Bool {
  awake = neighbors.count_awake(trip.gauge.rocks)
  match dare {
    :deliver => true
    :tiptoe => awake == 0 and trip.time_in_tenths() <= 280
    :dance => trip.gauge.longest() >= 50
    :brink => trip.gauge.steepest() >= 250
    :chorus => awake == neighbors.houses
  }
}
