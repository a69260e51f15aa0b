// Dragging the Bins Out: tow a bin down a bumpy lane at dawn, and see it waddle.
import ./controls { Controls }
import ./keys
import ./packing { Packing }
import ./record { Record }
import ./results { Dares }
import ./sound { Speaker, WebAudio }
import ./stage { Stage }

with Speaker = WebAudio {}

view Page() {
  <main class="dark" on.keydown={keys.press(event)}>
    <header>
      <h1>"Dragging the Bins Out"</h1>
      <p>
        "A knock lifts one wheel. Hurry with the handle high, and your pull feeds the waddle. "
        "Slow down or hold it low, and the waddle fades."
      </p>
    </header>
    <Stage/>
    <Controls/>
    <Record/>
    <aside on.keydown={event.stop_propagation()}>
      <Packing/>
      <Dares/>
    </aside>
  </main>
}
