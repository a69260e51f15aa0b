// Dragging the Bins Out: tow a bin down a bumpy lane at dawn, and see it waddle.
import ./chart_panel { ChartPanel }
import ./commotion
import ./controls { Controls }
import ./dare_list { DareList }
import ./focus
import ./game
import ./keys
import ./packing { Packing }
import ./picture/echoes { Echo }
import ./recording { Recording }
import ./rewind { Rewind }
import ./rules/tow { Tow }
import ./sound { Speaker, WebAudio }
import ./stage { Stage }
import ./still { Still }
import ./trophies

with Speaker = WebAudio {}

// No handler or task can move the trip on, or make an echo or a noise, except by way of a tick.
// Looking back and replaying run old ticks again, but only towing adds to the recording or wins a
// dare.
claim never uses Tow.tick except [commotion.tick]
claim never uses Echo.of except [commotion.tick]
claim never uses commotion.tick except [Still.advance]
claim never uses Recording.add except [game.tow_tick]
claim never uses trophies.remember except [game.tow_tick]
claim never uses game.tow_tick except [game.tick]
claim never uses Speaker except [game.tick]

view Page() {
  <main class="dark" on.mount={focus.watch()} on.keydown={keys.press(event)}>
    <header>
      <h1>"Dragging the Bins Out"</h1>
      <p>
        "A knock lifts one wheel. Hurry with the handle high, and your pull feeds the waddle. "
        "Slow down or hold it low, and the waddle fades."
      </p>
    </header>
    <Stage/>
    <Controls/>
    <Rewind/>
    <ChartPanel/>
    // When a bag goes with the focus, Stet gives that to the nearest element with a key handler. So
    // this empty one lets Tab go on from here, and not from the top of the page.
    <aside on.keydown={}>
      <Packing/>
      <DareList/>
    </aside>
  </main>
}
