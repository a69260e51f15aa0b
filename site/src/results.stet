// How a trip ended, and the dares that have been won in this browser.
import icons { Icon }
import json { Json }
import storage
import ./recording { Recording }
import ./rules/dares { Dare }
import ./rules/tow { Ending }
import ./words

data Trophies { won: List<Dare> = [] }
Trophies is Json

live trophies = storage.slot("trophies", Trophies {})

pub fn remember(won: [Dare]) {
  if won.is_empty() { return }
  @trophies.change(
    saved => saved.won = Dare.all.filter(dare => saved.won.has(dare) or won.has(dare))
  )
}

pub view Summary(made: Recording, ending: Ending) {
  trip = made.latest.trip

  // The card keeps to the side that the bin hasn't fallen on.
  <div class="summary" class.left={trip.bin.tilt < 0.0}>
    match ending {
      :arrived => <h2>"The bin is out"</h2>
      :toppled => <h2>"Spilled at {trip.bin.along.to_fixed(0)} m"</h2>
    }
    <dl>
      <div><dt>"Steepest rock"</dt><dd>{words.degrees(trip.gauge.steepest())}</dd></div>
      <div><dt>"Longest waddle"</dt><dd>{trip.gauge.longest().with_noun("rock", "rocks")}</dd></div>
    </dl>
    if made.is_practice {
      <p>"Practice wins no dare, since you went back and discarded part of this trip."</p>
    } else if ending == :arrived {
      <p class="won">"Won: {made.dares_won().map(dare => Text(dare.title)).join(", ")}"</p>
    } else {
      <p>
        "When it's growing, slow down or lower the handle. Heavy bags are safest at the bottom."
      </p>
    }
  </div>
}

pub view Dares() {
  <section class="dares" aria-labelledby="dares-title">
    <h2 id="dares-title">"Dares"<small>"Each needs an upright finish"</small></h2>
    <ul>
      for dare in Dare.all {
        is_won = @trophies.value.won.has(dare)
        <li class.won={is_won}>
          <span role="img" aria-label={if is_won { "Won" } else { "Not yet won" }}>
            <Icon name={if is_won { icons.circle_check } else { icons.circle }}/>
          </span>
          <div><b>{dare.title}</b><small>{dare.task}</small></div>
        </li>
      }
    </ul>
  </section>
}
