// Sounds notes at their exact pitches, so that a quarter tone can be checked by ear.
import browser
import ../../share/note { Pitch }

pub const note_length = 450ms

const a4 = 114

// A browser allows sound only after a click or a key press, so this is made for the first note.
var audio: AudioContext? = none

// In hertz, with A4 at 440 and 24 equal steps to the octave.
pub fn frequency(pitch: Pitch) -> F64 { 440.0 * F64(2).pow(F64(pitch - a4) / 24.0) }

// The note dies away as a plucked string does.
pub fn pluck(pitch: Pitch) {
  if @audio is none and window.supports("AudioContext") { @audio = AudioContext() }
  context = @audio else return
  now = context.current_time
  string = OscillatorNode(context, frequency: frequency(pitch), type: :triangle)
  volume = GainNode(context)
  volume.gain.set_value_at_time(0.001, now)
  volume.gain.exponential_ramp_to_value_at_time(0.4, now + 0.01)
  volume.gain.exponential_ramp_to_value_at_time(0.001, now + 0.9)
  string.connect(volume)
  volume.connect(context.destination)
  string.start(now)
  string.stop(now + 0.9)
}
