// Things to try. None counts unless the bin reaches the end of the lane upright.
import ./neighbors
import ./tow { Tow }

pub table Dare | title: Str     | task: Str {
  deliver      | "Bins out"     | "Reach the finish upright."
  tiptoe       | "Tiptoe"       | "Wake nobody, and take 28 s or less."
  dance        | "Long dance"   | "Keep one waddle going for 50 rocks."
  brink        | "On the brink" | "Come back from a tilt of 25°."
  chorus       | "Dawn chorus"  | "Wake all ten houses, with rocks of 7°."
}

pub fn won_by(trip: Tow) -> List<Dare> {
  if trip.ending() != :arrived { return [] }
  Dare.all.filter(dare => is_met(dare, trip))
}

fn is_met(dare: Dare, trip: Tow) -> Bool {
  awake = neighbors.count_awake(trip.gauge.rocks)
  match dare {
    :deliver => true
    :tiptoe => awake == 0 and trip.tenths_of_a_second() <= 280
    :dance => trip.gauge.longest() >= 50
    :brink => trip.gauge.steepest() >= 250
    :chorus => awake == neighbors.houses
  }
}
