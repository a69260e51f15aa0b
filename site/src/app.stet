// Dragging the Bins Out: tow a bin down a bumpy lane at dawn, and see it waddle.
import browser
import ./easel
import ./game

view Page() {
  <main class="dark">
    <header>
      <h1>"Dragging the Bins Out"</h1>
    </header>
    <div class="stage">
      <canvas
        id="scene"
        role="img"
        aria-label="The lane"
        on.mount={await easel.keep_painted(element, :scene)}
      ></canvas>
      <figure class="cutaway">
        <canvas
          role="img"
          aria-label="A cutaway of the bin, in which the bags slide"
          on.mount={await easel.keep_painted(element, :cutaway)}
        ></canvas>
        <figcaption>"Inside"</figcaption>
      </figure>
    </div>
    <div class="controls">
      <button
        class="primary"
        on.click={if game.is_held { game.let_go() } else { game.take_handle() }}
      >
        if game.is_held { "Let go" } else { "Take the handle" }
      </button>
      <button on.click={game.start_over()}>"Start over"</button>
      <p class="distance">"{game.trip.bin.along.to_fixed(0)} m"</p>
    </div>
  </main>
}
