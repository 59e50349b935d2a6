// Plays notes through Web Audio. It's behind a port, so that a test can listen in its place.
import browser
import ./rules/music { Note }

pub port Speaker {
  play(notes: [Note])

  // Cuts off every note that's sounding or waiting to.
  hush()
}

pub data WebAudio {}

pub WebAudio is Speaker {
  fn play(self, notes: [Note]) { pluck_all(notes) }
  fn hush(self) { unplug() }
}

// A browser allows sound only after a click or a key press, so these are made for the first note.
var audio: AudioContext? = none
var output: GainNode? = none

fn pluck_all(notes: [Note]) {
  if @audio is none and window.supports("AudioContext") { @audio = AudioContext() }
  context = @audio else return
  mixer = @output else GainNode(context)
  mixer.connect(context.destination)
  @output = mixer
  for note in notes { pluck(context, mixer, note) }
}

fn unplug() {
  if @output is some(mixer) { mixer.disconnect() }
  @output = none
}

fn pluck(context: AudioContext, mixer: GainNode, note: Note) {
  start = context.current_time + note.delay
  tone = OscillatorNode(context, type: :triangle)
  tone.frequency.set_value_at_time(note.bend * note.pitch, start)
  tone.frequency.exponential_ramp_to_value_at_time(note.pitch, start + note.length / 4.0)

  volume = GainNode(context, gain: 0)
  volume.gain.set_value_at_time(0, start)
  volume.gain.linear_ramp_to_value_at_time(note.volume, start + 0.004)
  volume.gain.exponential_ramp_to_value_at_time(0.001, start + note.length)

  tone.connect(volume)
  volume.connect(mixer)
  tone.start(start)
  tone.stop(start + note.length)
}
