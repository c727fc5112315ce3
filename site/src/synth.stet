// Sounds notes, with a soft tone that's easy to sing along to.
import browser
import ../../share/pitches { Pitch, octave }

const concert_a = 69
const concert_a_hertz = 440.0

// Four notes at this volume don't clip.
const volume = 0.16

// A browser allows sound only after a click or a key press, so this is made for the first note.
var audio: AudioContext? = none

fn frequency(note: Pitch) -> F64 {
  concert_a_hertz * 2.0.pow(F64(note - concert_a) / F64(octave))
}

expect frequency(60).to_fixed(1) == "261.6"

pub fn sound(note: Pitch, length: Duration) {
  if @audio is none and window.supports("AudioContext") { @audio = AudioContext() }
  context = @audio else return
  start = context.current_time
  end = start + F64(length.ms()) / 1000.0

  // A note that began or ended abruptly would click.
  envelope = GainNode(context)
  envelope.gain.set_value_at_time(0.0, start)
  envelope.gain.linear_ramp_to_value_at_time(volume, start + 0.04)
  envelope.gain.linear_ramp_to_value_at_time(volume * 0.7, end - 0.06)
  envelope.gain.linear_ramp_to_value_at_time(0.0, end)
  envelope.connect(context.destination)

  tone = OscillatorNode(context, frequency: frequency(note), type: :triangle)
  tone.connect(envelope)
  tone.start(start)
  tone.stop(end)
}
