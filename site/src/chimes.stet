// A music box. Each height of the swing has its own note, low for the past and high for the future.
import browser
import storage
import ./rules/swing { Stop }

// Semitones above middle C, for each reach in turn.
const scale: List<Int> = [0, 2, 4, 7, 9, 12]

live muted = storage.slot("muted", false)
pub live is_on = not @muted.value

// A browser allows sound only after a click or a key press, so this is made for the first note.
var audio: AudioContext? = none

pub fn toggle() { @muted.set(@is_on) }

pub fn arrive(stop: Stop) {
  match stop {
    :rest => play_notes([0, 7])
    :back(reach) => play_notes([scale[Int(reach)] - 5])
    :front(reach) => play_notes([scale[Int(reach)] + 7])
  }
}

pub fn accept() { play_notes([7, 12, 16, 19]) }

pub fn refuse() { play_notes([-5, -11]) }

fn play_notes(semitones: [Int]) {
  if not @is_on or not window.supports("AudioContext") { return }
  if @audio is none { @audio = AudioContext() }
  context = @audio else return
  for i, semitone in semitones {
    ring(context, 261.63 * (F64(semitone) / 12.0).exp2(), context.current_time + 0.11 * F64(i))
  }
}

fn ring(context: AudioContext, frequency: F64, start: F64) {
  tone = OscillatorNode(context, frequency: frequency, type: :triangle)
  volume = GainNode(context)
  volume.gain.set_value_at_time(0.0001, start)
  volume.gain.exponential_ramp_to_value_at_time(0.1, start + 0.02)
  volume.gain.exponential_ramp_to_value_at_time(0.0001, start + 1.6)
  tone.connect(volume)
  volume.connect(context.destination)
  tone.start(start)
  tone.stop(start + 1.6)
}
