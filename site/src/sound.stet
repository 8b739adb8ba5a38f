// Plays notes, unless the player has turned the sound off.
import browser
import storage
import ./tune { Note }

live setting = storage.slot("sliding-clouds-sound", true, shows_notice: false)

pub live is_on: Bool = @setting.value

// A browser allows sound only after a click or a key press, so this is made for the first note.
var audio: AudioContext? = none

pub fn toggle() { @setting.set(not @is_on) }

// The notes have to be in order.
pub action play(notes: List<Note>) {
  restart if running

  var now = 0.0
  for note in notes {
    await sleep(Duration.from_ms((1000.0 * (note.at - now)).to_int_clamped()))
    now = note.at
    if @is_on { ring(note) }
  }
}

pub fn hush() { play.stop() }

fn ring(note: Note) {
  if @audio is none and window.supports("AudioContext") { @audio = AudioContext() }
  context = @audio else return
  now = context.current_time
  tone =
    OscillatorNode(context, frequency: 261.63 * (F64(note.pitch) / 12.0).exp2(), type: :triangle)
  volume = GainNode(context)
  volume.gain.set_value_at_time(0.0001, now)
  volume.gain.exponential_ramp_to_value_at_time(0.07, now + 0.012)
  volume.gain.exponential_ramp_to_value_at_time(0.0001, now + note.length)
  tone.connect(volume)
  volume.connect(context.destination)
  tone.start(now)
  tone.stop(now + note.length)
}
