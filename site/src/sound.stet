// A bell for a canister that reaches your desk, and a rising whistle for one that you send.
import browser
import storage

live setting = storage.slot("sound", false)
pub live is_on = @setting.value

// A browser allows sound only after a click or a key press, so this is made for the first note.
var audio: AudioContext? = none

pub fn toggle() {
  @setting.set(not @is_on)
  ring()
}

pub fn ring() {
  tone(1320.0, 1320.0, 0.9)
  tone(1980.0, 1980.0, 0.4)
}

pub fn whistle() { tone(160.0, 900.0, 0.4) }

// The pitch slides between two frequencies, in hertz, as the note dies away.
fn tone(from: F64, to: F64, seconds: F64) {
  if not @is_on { return }
  if @audio is none and window.supports("AudioContext") { @audio = AudioContext() }
  context = @audio else return
  (start, end) = (context.current_time, context.current_time + seconds)
  source = OscillatorNode(context, type: :sine)
  source.frequency.set_value_at_time(from, start)
  source.frequency.exponential_ramp_to_value_at_time(to, end)
  volume = GainNode(context)
  volume.gain.set_value_at_time(0.12, start)
  volume.gain.exponential_ramp_to_value_at_time(0.001, end)
  source.connect(volume)
  volume.connect(context.destination)
  source.start(start)
  source.stop(end)
}
