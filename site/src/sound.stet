// A knock for each bone, and a fanfare for the beast.
import browser
import storage
import ./anatomy { extent }
import ./bones { Bone }

live muted = storage.slot("muted", false)
pub live is_on = not @muted.value

// A browser allows sound only after a click or a key press, so this waits for a bone to be picked
// or a beast to be brought back.
var audio: AudioContext? = none

pub fn allow() {
  if @is_on and @audio is none and window.supports("AudioContext") { @audio = AudioContext() }
}

pub fn toggle() { @muted.set(@is_on) }

// A longer bone rings lower, as on a xylophone.
pub fn knock(bone: Bone) {
  pitch = 30_000.0 / extent(bone).length
  note(pitch, 0.0, 0.12)
  note(pitch * 2.7, 0.0, 0.05)
  note(pitch * 1.2, 0.07, 0.09)
}

pub fn fanfare() {
  for step, pitch in [196.0, 233.1, 293.7, 392.0, 349.2, 392.0] {
    note(pitch, F64(step) * 0.15, if step == 5 { 1.2 } else { 0.3 })
  }
}

fn note(frequency: F64, delay: F64, seconds: F64) {
  if not @is_on { return }
  context = @audio else return
  start = context.current_time + delay
  tone = OscillatorNode(context, frequency: frequency, type: :triangle)
  volume = GainNode(context)
  volume.gain.set_value_at_time(0.16, start)
  volume.gain.exponential_ramp_to_value_at_time(0.001, start + seconds)
  tone.connect(volume)
  volume.connect(context.destination)
  tone.start(start)
  tone.stop(start + seconds)
}
