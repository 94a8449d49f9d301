// All that the page can do to make a noise. It's a port so that a test can listen.
import browser

// A note slides from one pitch to another, and then dies away.
pub data Note { from: F64, to: F64, seconds: F64, delay: F64 }

pub port Speaker {
  play(note: Note)

  // Cuts off every note that's ringing or still to come.
  hush()
}

pub data WebAudio {}

pub WebAudio is Speaker {
  fn play(self, note: Note) { start_note(note) }
  fn hush(self) { unplug() }
}

// A browser allows sound only after a click or a key press, so this is made for the first note.
var audio: AudioContext? = none

// Every note since the last hush plays through this.
var outlet: GainNode? = none

fn unplug() {
  if @outlet is some(outlet) { outlet.disconnect() }
  @outlet = none
}

fn outlet_in(context: AudioContext) -> GainNode {
  if @outlet is some(outlet) { return outlet }
  made = GainNode(context)
  made.connect(context.destination)
  @outlet = made
  made
}

fn start_note(note: Note) {
  if @audio is none and window.supports("AudioContext") { @audio = AudioContext() }
  context = @audio else return
  start = context.current_time + note.delay
  (tone, volume) = (OscillatorNode(context), GainNode(context))
  tone.frequency.set_value_at_time(note.from, start)
  tone.frequency.exponential_ramp_to_value_at_time(note.to, start + 0.06)
  volume.gain.set_value_at_time(0.12, start)
  volume.gain.exponential_ramp_to_value_at_time(0.001, start + note.seconds)
  tone.connect(volume)
  volume.connect(outlet_in(context))
  tone.start(start)
  tone.stop(start + note.seconds)
}
