// The page's sounds. Notes are counted in semitones from middle C.
import browser
import storage
import ./rules/masks { Mask }
import ./rules/ropes { Rope }

live muting = storage.slot("muted", false)

pub live is_muted = @muting.value

// A browser allows sound only after a click or a key press, so this is made for the first note.
var audio: AudioContext? = none

pub fn toggle_mute() { @muting.set(not @is_muted) }

pub fn pluck(rope: Rope) { play([[-5, -12, 0][Int(rope)]], 0.1) }

// Each mask has a tune to suit its mood.
pub fn announce(mask: Mask) {
  match mask {
    :rage => play([-12, -12, -6], 0.09)
    :mischief => play([7, 6, 7, 12], 0.08)
    :joy => play([12, 16, 19], 0.09)
    :fright => play([23, 24, 23, 24], 0.06)
    :grief => play([8, 7, 3], 0.22)
    :slumber => play([7, 4, 0], 0.28)
    :love => play([7, 16, 14], 0.18)
  }
}

pub fn finale(is_triumph: Bool) {
  if is_triumph {
    play([0, 4, 7, 12, 7, 12, 16, 19, 24], 0.14)
  } else {
    play([-2, -3, -4, -5], 0.36)
  }
}

fn play(notes: [Int], seconds_apart: F64) {
  if @is_muted { return }
  if @audio is none and window.supports("AudioContext") { @audio = AudioContext() }
  context = @audio else return
  for at, note in notes {
    start = context.current_time + F64(at) * seconds_apart
    end = start + 0.3 + 2.0 * seconds_apart
    tone = OscillatorNode(context, frequency: 261.63 * 2.0.pow(F64(note) / 12.0), type: :triangle)
    volume = GainNode(context)
    volume.gain.set_value_at_time(0.14, start)
    volume.gain.exponential_ramp_to_value_at_time(0.001, end)
    tone.connect(volume)
    volume.connect(context.destination)
    tone.start(start)
    tone.stop(end)
  }
}
