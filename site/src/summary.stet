// The closing card, which sums up how a trip ended.
import ./reel { Reel }
import ./rules/neighbors
import ./rules/tow { Ending, Tow }
import ./words

table Figure | title: Str {
  outcome    | "Ended"
  time       | "Time"
  clacks     | "Clacks"
  woken      | "Houses woken"
  steepest   | "Steepest rock"
  longest    | "Longest waddle"
}

fn Figure.of(self, trip: Tow) -> Text {
  match self {
    :outcome => words.outcome(trip)
    :time => "{words.tenths(trip.time_in_tenths())} s"
    :clacks => "{trip.clacks()}"
    :woken => "{neighbors.count_awake(trip.gauge.rocks)}"
    :steepest => words.degrees(trip.gauge.steepest())
    :longest => trip.gauge.longest().with_noun("rock", "rocks")
  }
}

pub view Summary(reel: Reel, ending: Ending) {
  made = reel.recording
  trip = made.latest.trip
  has_both = reel.try_before is not none

  // Inside the picture, the card keeps to the side that the bin hasn't fallen on. With both tries
  // it's wide enough to hide the walker, so it goes left of an upright bin too.
  is_left = trip.bin.tilt < 0.0 or (has_both and ending == :arrived)

  <div class="summary" class.left={is_left} class.both={has_both}>
    match ending {
      :arrived => <h2>"The bin is out"</h2>
      :toppled => <h2>{words.outcome(trip)}</h2>
    }
    if reel.try_before is some(before) {
      <BothTries trip={trip} before={before.latest.trip}/>
    } else {
      <dl>
        for figure in [Figure.steepest, Figure.longest] {
          <div><dt>{figure.title}</dt><dd>{figure.of(trip)}</dd></div>
        }
      </dl>
    }
    if made.is_practice {
      <p>"Practice wins no dare, since you went back and discarded part of this trip."</p>
    } else if ending == :arrived {
      <p class="won">"Won: {made.dares_won().map(dare => Text(dare.title)).join(", ")}"</p>
    } else {
      <p>
        "When it's growing, slow down or lower the handle. Heavy bags are safest at the bottom."
      </p>
    }
  </div>
}

view BothTries(trip: Tow, before: Tow) {
  <table>
    <thead>
      <tr><td></td><th scope="col">"This try"</th><th scope="col">"The try before"</th></tr>
    </thead>
    <tbody>
      for figure in Figure.all {
        <tr>
          <th scope="row">{figure.title}</th>
          <td class="now">{figure.of(trip)}</td>
          <td class="before">{figure.of(before)}</td>
        </tr>
      }
    </tbody>
  </table>
}
