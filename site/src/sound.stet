// A few soft notes, which say what's happened while the player's eyes are elsewhere on the map.
import browser
import storage

pub type Chime = alongside | step | delivery | last_delivery

live setting = storage.slot("sky-gap-sound", true)
pub live is_on = @setting.value

var audio: AudioContext? = none

pub fn set_on(wanted: Bool) {
  @setting.set(wanted)
  wake()
}

// Call this from a press, since some browsers allow sound to begin only then.
pub fn wake() {
  if @is_on and @audio is none and window.supports("AudioContext") { @audio = AudioContext() }
}

pub fn play(chime: Chime) {
  if not @is_on { return }
  context = @audio else return
  volume = if chime == :alongside { 0.035 } else { 0.12 }
  for index, semitones in notes_of(chime) {
    ring(context, semitones, volume, at: context.current_time + 0.09 * F64(index))
  }
}

// Each note is in semitones above middle C.
fn notes_of(chime: Chime) -> List<F64> {
  match chime {
    :alongside => [19.0]
    :step => [0.0, 7.0]
    :delivery => [7.0, 12.0, 16.0]
    :last_delivery => [7.0, 12.0, 16.0, 19.0, 24.0]
  }
}

fn ring(context: AudioContext, semitones: F64, volume: F64, at: F64) {
  tone = OscillatorNode(context, frequency: 261.63 * (semitones / 12.0).exp2(), type: :triangle)
  envelope = GainNode(context, gain: 0.0)
  envelope.gain.set_value_at_time(0.0, at)
  envelope.gain.linear_ramp_to_value_at_time(volume, at + 0.01)
  envelope.gain.exponential_ramp_to_value_at_time(0.0005, at + 0.6)
  tone.connect(envelope)
  envelope.connect(context.destination)
  tone.start(at)
  tone.stop(at + 0.6)
}
