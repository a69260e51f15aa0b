// The clack of a wheel and the clap of the lid, which are made on the spot.
import browser
import ./rules/waddle { Lean }

pub type Noise = clack(Lean) | clap | crash

// `delay` is in seconds. A test puts a fake in this port's place, to count what would be heard.
pub port Speaker {
  play(noise: Noise, delay: F64)
}

pub var is_on = true
var audio: AudioContext? = none

// This is true on a touch screen until the browser first allows sound.
pub var awaits_tap = false

// A browser allows sound only once a finger lifts, so the page has to find out before the first
// press.
task watch_touch_screen {
  if not Window.matches_media("(any-pointer: coarse)") { return }
  wake()
  context = @audio else return
  @awaits_tap = context.state != :running

  // These last as long as the task does.
  document.on_pointerup(_ => wake(), capture: true)
  document.on_keydown(_ => wake(), capture: true)
  context.on_statechange(_ => note_state(context))
  await until not @awaits_tap
}

fn note_state(context: AudioContext) {
  if context.state == :running { @awaits_tap = false }
}

pub fn toggle() {
  @is_on = not @is_on
  if @is_on { wake() }
}

// A browser allows sound only after a click or a key press, so call this from one.
pub fn wake() {
  if @audio is some(context) and context.state is :suspended | :interrupted { resume(context) }
  if @audio is none and window.supports("AudioContext") { @audio = AudioContext() }
}

action resume(context: AudioContext) {
  overlap if running

  // If the browser refuses, the page stays silent until it's next woken.
  await context.resume() catch _ { return }
  note_state(context)
}

pub fn play(noise: Noise, delay: F64) {
  if @is_on { Speaker.play(noise, delay) }
}

pub data WebAudio {}

pub WebAudio is Speaker {
  fn play(self, noise: Noise, delay: F64) {
    // A noise is played in full whenever the browser allows sound, and otherwise not at all.
    claim current_audio called
    claim current_audio returned none or state_of called
    claim Tone.play.calls.size == (if state_of returned :running { 2 } else { 0 })

    context = current_audio() else return

    // Tones would pile up while the browser holds the sound back, and then all play at once.
    if state_of(context) != :running { return }
    for tone in tones(noise) { tone.play(context, context.current_time + delay) }
  }
}

// A claim can't ask about a var or the browser's API, but it can ask what these two returned.
fn current_audio() -> AudioContext? { @audio }
fn state_of(context: AudioContext) -> AudioContextState { context.state }

// `pitch` is in hertz, `length` in seconds, and `volume` from 0 to 1.
data Tone { wave: OscillatorType, pitch: F64, length: F64, volume: F64 }

fn tones(noise: Noise) -> List<Tone> {
  match noise {
    // The two wheels are tuned a little apart, so that a waddle goes clip-clop.
    :clack(peak) => {
      volume = min(0.06 + F64(peak.tilt) / 400.0, 0.5)
      tuning = 1.0 + 0.06 * peak.side.sign
      [
        Tone { wave: :triangle, pitch: 160.0 * tuning, length: 0.13, volume },
        Tone { wave: :square, pitch: 860.0 * tuning, length: 0.035, volume: 0.3 * volume },
      ]
    }
    :clap => [
      Tone { wave: :sawtooth, pitch: 330.0, length: 0.06, volume: 0.08 },
      Tone { wave: :sine, pitch: 95.0, length: 0.16, volume: 0.16 },
    ]
    :crash => [
      Tone { wave: :sawtooth, pitch: 85.0, length: 0.5, volume: 0.3 },
      Tone { wave: :triangle, pitch: 130.0, length: 0.35, volume: 0.4 },
    ]
  }
}

// A tone that drops in pitch as it dies away sounds like a knock on hollow plastic.
fn Tone.play(self, context: AudioContext, start: F64) {
  end = start + @length
  source = OscillatorNode(context, type: @wave)
  source.frequency.set_value_at_time(@pitch, start)
  source.frequency.exponential_ramp_to_value_at_time(0.55 * @pitch, end)
  envelope = GainNode(context)
  envelope.gain.set_value_at_time(@volume, start)
  envelope.gain.exponential_ramp_to_value_at_time(0.001, end)
  source.connect(envelope)
  envelope.connect(context.destination)
  source.start(start)
  source.stop(end)
}
