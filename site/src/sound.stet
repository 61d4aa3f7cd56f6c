// A note for each person who joins or leaves, so that a panic can be heard to rise and fall.
import browser

// This is a pentatonic scale, in semitones, so that any run of notes sounds like a tune.
const scale = [0, 2, 4, 7, 9]
const lowest_note = 196.0
const between_notes = 0.11

// A browser allows sound only after a click, so this is made when the sound is turned on.
var audio: AudioContext? = none
pub var is_on = false

pub fn toggle() {
  if @audio is none and window.supports("AudioContext") { @audio = AudioContext() }
  @is_on = not @is_on
  play_queue([5])
}

// Plays a note for each length that the queue has had. The longer it is, the higher the note.
pub fn play_queue(lengths: [Int]) {
  for i, length in lengths {
    semitones = length / scale.size * 12 + scale[length % scale.size]
    ring(lowest_note * F64(2).pow(F64(semitones) / 12.0), F64(i) * between_notes, 0.5)
  }
}

pub fn chime_noon() {
  for i, pitch in [329.6, 261.6, 293.7, 196.0] { ring(pitch, F64(i) * 0.55, 2.0) }
}

fn ring(frequency: F64, delay: F64, length: F64) {
  if not @is_on { return }
  context = @audio else return
  start = context.current_time + delay
  tone = OscillatorNode(context, frequency: frequency, type: :triangle)
  volume = GainNode(context)
  volume.gain.set_value_at_time(0.15, start)
  volume.gain.exponential_ramp_to_value_at_time(0.001, start + length)
  tone.connect(volume)
  volume.connect(context.destination)
  tone.start(start)
  tone.stop(start + length)
}
