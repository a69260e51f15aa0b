// The clack of a wheel and the clap of the lid, which are made on the spot.
import browser
import ./rules/lane { Side }
import ./rules/waddle { Lean }

pub var is_on = true
var audio: AudioContext? = none

pub fn toggle() { @is_on = not @is_on }

// A browser allows sound only after a click or a key press, so call this from one.
pub fn wake() {
  if @audio is none and window.supports("AudioContext") { @audio = AudioContext() }
}

// `pitch` is in hertz, `length` in seconds, and `volume` from 0 to 1.
data Knock { wave: OscillatorType, pitch: F64, length: F64, volume: F64 }

// The two wheels are tuned a little apart, so that a waddle goes clip-clop. A wheel that falls
// further is louder.
pub fn clack(peak: Lean, delay: F64) {
  volume = min(0.06 + F64(peak.tilt) / 400.0, 0.5)
  tuning = if peak.side == Side.left { 1.12 } else { 1.0 }
  play(Knock { wave: :triangle, pitch: 150.0 * tuning, length: 0.13, volume }, delay)
  play(Knock { wave: :square, pitch: 820.0 * tuning, length: 0.035, volume: 0.3 * volume }, delay)
}

pub fn clap(delay: F64) {
  play(Knock { wave: :sawtooth, pitch: 330.0, length: 0.06, volume: 0.08 }, delay)
  play(Knock { wave: :sine, pitch: 95.0, length: 0.16, volume: 0.16 }, delay)
}

pub fn crash(delay: F64) {
  play(Knock { wave: :sawtooth, pitch: 85.0, length: 0.5, volume: 0.3 }, delay)
  play(Knock { wave: :triangle, pitch: 130.0, length: 0.35, volume: 0.4 }, delay)
}

fn play(knock: Knock, delay: F64) {
  context = @audio else return
  if not @is_on { return }
  start = context.current_time + delay
  end = start + knock.length
  tone = OscillatorNode(context, type: knock.wave)
  tone.frequency.set_value_at_time(knock.pitch, start)
  tone.frequency.exponential_ramp_to_value_at_time(0.55 * knock.pitch, end)
  envelope = GainNode(context)
  envelope.gain.set_value_at_time(knock.volume, start)
  envelope.gain.exponential_ramp_to_value_at_time(0.001, end)
  tone.connect(envelope)
  envelope.connect(context.destination)
  tone.start(start)
  tone.stop(end)
}
