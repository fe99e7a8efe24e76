// The clicks of the ratchet, and a chime for a solved room.
import browser
import storage

live choice = storage.slot("sound", true)
pub live is_on = @choice.value

// A browser allows sound only after a click or a key press, so this is made for the first note.
var audio: AudioContext? = none

pub fn toggle() { @choice.set(not @is_on) }

pub fn click() { play(190, seconds: 0.05, volume: 0.16) }

pub fn rumble() {
  play(70.0 + F64(Random.below(30)), seconds: 0.14, volume: 0.22)
}

// A rising D minor chord, with a ninth on top.
pub fn chime() {
  for index, pitch in [293.66, 349.23, 440.0, 587.33, 659.26] {
    play(pitch, seconds: 1.6, volume: 0.09, delay: F64(index) * 0.11)
  }
}

fn play(pitch: F64, seconds: F64, volume: F64, delay: F64 = 0.0) {
  if not @is_on { return }
  if @audio is none and window.supports("AudioContext") { @audio = AudioContext() }
  context = @audio else return
  start = context.current_time + delay
  tone = OscillatorNode(context, frequency: pitch, type: :triangle)
  fader = GainNode(context)
  fader.gain.set_value_at_time(volume, start)
  fader.gain.exponential_ramp_to_value_at_time(0.001, start + seconds)
  tone.connect(fader)
  fader.connect(context.destination)
  tone.start(start)
  tone.stop(start + seconds)
}
