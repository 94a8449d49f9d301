// A drip for each melt, a knock for a refusal, and a chime on closing day.
import storage
import ./speaker { Note, Speaker }

// A pentatonic scale, which the drips climb as the days go by.
const scale = [523.25, 587.33, 659.25, 783.99, 880.0, 1046.5, 1174.66]

live muted = storage.slot("muted", false)
pub live is_on = not @muted.value

pub fn toggle() { @muted.set(@is_on) }

// The chime is still ringing for some seconds after it's played.
task hush {
  run while not @is_on

  Speaker.hush()
}

pub fn drip(day: Int) {
  pitch = scale[day % scale.size]
  play(pitch * 0.55, pitch, 0.3)
}

pub fn knock() { play(190.0, 110.0, 0.15) }

pub fn chime() {
  for i, step in [5, 3, 2, 0] {
    play(scale[step], scale[step], 1.8, delay: 0.5 + 0.24 * F64(i))
  }
}

fn play(from: F64, to: F64, seconds: F64, delay: F64 = 0.0) {
  if not @is_on { return }
  Speaker.play(Note { from, to, seconds, delay })
}
