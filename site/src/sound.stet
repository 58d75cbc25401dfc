// The sounds, which are all made from gliding tones.
import browser
import storage
import ./rules/sea { Event }

// These are in semitones above middle C. A pocket climbs the scale as it fills.
const scale = [0, 2, 4, 7, 9]
const fanfare = [0, 4, 7, 12, 16, 19]

live saved_mute = storage.slot("is_muted", false)
pub live is_muted = @saved_mute.value

var audio: AudioContext? = none

pub fn toggle_mute() { @saved_mute.set(not @is_muted) }

// A browser allows sound only after a click or a key press, and every puff comes from one.
pub fn play_puff(size: Int) {
  if @audio is none and window.supports("AudioContext") { @audio = AudioContext() }
  for unit in 0..size {
    glide(190.0 + 14.0 * F64(unit), 420.0, 0.09, volume: 0.07, delay: F64(unit) / 15.0)
  }
}

// Only one sound of each kind is played for a frame, so that a shell's load doesn't deafen anyone.
pub fn play_events(events: [Event]) {
  if events.last_where(event => event is :pooled(_, _)) is some(:pooled(_, held)) {
    note = pitch(12 * (held / scale.size) + scale[held % scale.size] - 5)
    glide(note * 0.8, note, 0.2, volume: 0.1)
  }

  if events.any(event => event is :spilled(_)) { glide(260.0, 520.0, 0.07, volume: 0.04) }
  if events.any(event => event is :surfaced(_)) { glide(900.0, 380.0, 0.08, volume: 0.04) }
  if events.any(event => event is :tipped(_)) { glide(90.0, 300.0, 0.45, volume: 0.25) }
}

pub fn play_fanfare() {
  for i, semitones in fanfare {
    glide(pitch(semitones), pitch(semitones), 1.1, volume: 0.09, delay: 0.3 + 0.22 * F64(i))
  }
}

fn pitch(semitones: Int) -> F64 { 261.63 * (F64(semitones) / 12.0).exp2() }

fn glide(from: F64, to: F64, seconds: F64, volume: F64 = 0.1, delay: F64 = 0.0) {
  if @is_muted { return }
  context = @audio else return
  start = context.current_time + delay
  tone = OscillatorNode(context, frequency: from, type: :sine)
  tone.frequency.set_value_at_time(from, start)
  tone.frequency.exponential_ramp_to_value_at_time(to, start + seconds * 0.4)
  loudness = GainNode(context)
  loudness.gain.set_value_at_time(0.001, start)
  loudness.gain.exponential_ramp_to_value_at_time(volume, start + 0.01)
  loudness.gain.exponential_ramp_to_value_at_time(0.001, start + seconds)
  tone.connect(loudness)
  loudness.connect(context.destination)
  tone.start(start)
  tone.stop(start + seconds)
}
