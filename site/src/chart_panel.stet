// The chart of the trip, and its key.
import browser
import ./easel
import ./game
import ./picture/chart
import ./rules/pull

fn pick_place(event: PointerEvent) {
  along = chart.along_at(event.x, event.y, event.width, event.height)
  game.pick(game.reel.recording.step_at(along))
}

pub view ChartPanel() {
  <figure class="chart-panel">
    <figcaption>
      <span><b>"Tracks"</b><i class="left">"left wheel"</i><i class="right">"right wheel"</i></span>
      <span>
        <b>"Tilt of each rock"</b>
        <i class="bar growing">"growing"</i>
        <i class="bar fading">"fading"</i>
        <i class="bar">"first, steady or uneven"</i>
      </span>
      <span>
        <b>"Pull"</b>
        <i class="pace">"pace, {pull.slowest / 10}–{pull.fastest / 10} km/h"</i>
        <i class="handle">"handle height, {pull.lowest}–{pull.highest} cm"</i>
      </span>
      <span>
        <b>"The try before"</b>
        <i class="outline">"rock"</i>
        <i class="cross">"spill"</i>
        <i class="dashed">"pull"</i>
      </span>
      <span>
        <i class="dot">"bin"</i>
        <i class="dot bump">"bump"</i>
        <i class="bar later">"later"</i>
      </span>
    </figcaption>
    // From the keyboard, the Moment slider does what a click does here.
    <div role="presentation" class.pickable={game.has_moved} on.click={pick_place(event)}>
      <canvas
        id="chart"
        role="img"
        aria-label="The lane from above, with the wheels' tracks, a bar for each rock and the pull"
        on.mount={await easel.keep_painted(element, :chart)}
      ></canvas>
    </div>
  </figure>
}
