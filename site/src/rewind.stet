// The controls for going back in a trip.
import icons { Icon }
import ./game
import ./slider { Slider }
import ./words

pub view Rewind() {
  moment = "{words.tenths(game.reel.moment_in_tenths())} s"
  is_replaying = game.mode == :replaying

  <div class="rewind">
    <label>
      <span>"Moment"</span>
      <Slider
        aria-label="Moment"
        aria-valuetext={moment}
        disabled={not game.has_moved}
        min="0"
        max={game.reel.recording.last_step()}
        at={game.reel.step()}
        on.set={game.pick(value)}
      />
      <b id="moment">{moment}</b>
    </label>
    <button
      class="replay"
      aria-pressed={is_replaying}
      disabled={not game.has_moved}
      on.click={game.replay_or_freeze()}
    >
      <Icon name={if is_replaying { icons.pause } else { icons.play }}/>
      "Replay"
    </button>
  </div>
}
