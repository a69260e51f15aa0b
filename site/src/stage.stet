// The picture of the lane, the readings that float over it, and the place for the closing card.
import browser
import ./easel
import ./game
import ./hand
import ./rules/neighbors
import ./summary { Summary }
import ./words

pub view Stage() {
  <div class="stage">
    <Picture/>
    <div class="closing" role="status">
      if game.ending is some(ending) { <Summary reel={game.reel} ending={ending}/> }
    </div>
  </div>
}

view Picture() {
  <div class="picture">
    <canvas
      id="scene"
      role="img"
      aria-label="Someone in a bathrobe tows a bin along a lane at dawn"
      class.gripped={hand.is_pressed}
      on.mount={await easel.keep_painted(element, :scene)}
      on.pointerdown={hand.press(event)}
      on.pointermove={hand.move(event)}
      on.pointerup={hand.release(event)}
      on.pointercancel={hand.release(event)}
      on.contextmenu={hand.hold_back_menu(event)}
    ></canvas>
    <div class="readings">
      <div class="remarks">
        <Verdict/>
        <Marks/>
      </div>
      <Tally/>
    </div>
    if game.ending is none {
      <Cutaway/>
      if game.is_at_gate {
        <Invitation/>
      } else {
        <p class="ahead">{words.ahead(game.trip.bin.along)}</p>
      }
    }
  </div>
}

view Invitation() {
  <p class="invitation">
    if hand.asks_for_tap {
      <strong>"Tap to begin"</strong>
    } else {
      <strong>"Press and hold the picture to tow"</strong>
      <span>"Drag right to hurry, and down to lower the handle."</span>
      <span class="wide-only">"Space and the arrow keys work too."</span>
    }
  </p>
}

view Verdict() {
  <div class="verdict">
    if game.trip.bin.is_falling() {
      <strong class="growing">"Over it goes"</strong>
      <span>"It leaned too far"</span>
    } else {
      match game.trip.gauge.verdict() {
        :level => {
          <strong>"No waddle"</strong>
          <span>"Both wheels are down"</span>
        }
        :starting => {
          <strong>"Knocked"</strong>
          <span>"Measuring two rocks…"</span>
        }
        :measured(rocks) => {
          <strong class={rocks.trend.name}>{words.trend(rocks.trend)}</strong>
          <span>{words.tilts(rocks)}</span>
        }
      }
    }
  </div>
}

view Marks() {
  <div class="marks">
    if game.mode == :frozen {
      <p class="mark">
        <b>"Frozen at {words.tenths(game.reel.moment_in_tenths())} s"</b>
        if game.ending is none { <span>"Replay, take the handle or start over"</span> }
      </p>
    } else if game.mode == :replaying {
      <p class="mark"><b>"Replaying"</b></p>
    }
    if game.reel.recording.is_practice { <p class="mark practice"><b>"Practice"</b></p> }
  </div>
}

view Tally() {
  <dl class="tally">
    <div><dt>"Clacks"</dt><dd id="clacks">"{game.trip.clacks()}"</dd></div>
    <div>
      <dt>"Houses woken"</dt>
      <dd id="woken">"{neighbors.count_awake(game.trip.gauge.rocks)} of {neighbors.houses}"</dd>
    </div>
    <div><dt>"Time"</dt><dd id="time">"{words.tenths(game.trip.time_in_tenths())} s"</dd></div>
  </dl>
}

view Cutaway() {
  <figure class="cutaway">
    <canvas
      role="img"
      aria-label="A cutaway of the bin, in which the bags slide"
      on.mount={await easel.keep_painted(element, :cutaway)}
    ></canvas>
    <figcaption>"Inside"</figcaption>
  </figure>
}
