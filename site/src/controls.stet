// The buttons and sliders for towing.
import icons { Icon }
import ./game
import ./rules/pull
import ./slider { Slider }
import ./sound
import ./words

pub view Controls() {
  pace = "{words.tenths(game.pull.pace)} km/h"
  height = "{game.pull.handle} cm"

  <div class="controls">
    <button class="primary take" on.click={game.take_or_let_go()}>
      if game.ending is not none {
        "Tow again"
      } else if game.is_held {
        "Let go"
      } else {
        "Take the handle"
      }
    </button>
    <label>
      <span>"Pace" <b id="pace">{pace}</b></span>
      <Slider
        aria-label="Pace"
        aria-valuetext={pace}
        min={pull.slowest}
        max={pull.fastest}
        at={game.pull.pace}
        on.set={game.set_pull(pull.Pull { ..game.pull, pace: value })}
      />
    </label>
    <label>
      <span>"Handle height" <b id="height">{height}</b></span>
      <Slider
        aria-label="Handle height"
        aria-valuetext={height}
        min={pull.lowest}
        max={pull.highest}
        at={game.pull.handle}
        on.set={game.set_pull(pull.Pull { ..game.pull, handle: value })}
      />
    </label>
    <div class="tools">
      <button
        class="icon"
        aria-label="Slow motion"
        title="Slow motion"
        aria-pressed={game.is_slow}
        on.click={game.toggle_slow_motion()}
      >
        <Icon name={icons.snail}/>
      </button>
      <button
        class="icon"
        aria-label="Sound"
        title="Sound"
        aria-pressed={sound.is_on}
        on.click={sound.toggle()}
      >
        <Icon name={if sound.is_on { icons.volume_2 } else { icons.volume_x }}/>
      </button>
      <button class="icon" aria-label="Start over" title="Start over" on.click={game.start_over()}>
        <Icon name={icons.rotate_ccw}/>
      </button>
    </div>
  </div>
}
