// Plays the synthesized sounds through the browser. It's a port so that tests can listen.
import browser
import ./sounds { Sound, sample_rate }

pub port Speaker {
  // A browser allows sound only after a click or a key press, so call this from one.
  wake()

  // The time is in milliseconds, on the clock of `Window.next_frame`.
  play(sound: Sound, time: F64)
}

// How far the audio clock may drift from the page's, in seconds, before they're lined up again.
// The audio clock moves in small jumps, so following it exactly would make the rhythm uneven.
const allowed_drift = 0.04

var audio: AudioContext? = none
var buffers = Map<Sound, AudioBuffer>()
var clock_offset = 0.0

pub data BrowserSpeaker {}

pub BrowserSpeaker is Speaker {
  fn wake(self) { start_audio() }

  fn play(self, sound: Sound, time: F64) { schedule(sound, time) }
}

action start_audio() {
  restart if running

  if @audio is none and window.supports("AudioContext") { @audio = AudioContext() }
  context = @audio else return

  // If the browser refuses, the team performs in silence.
  await context.resume() catch _ { return }
}

fn schedule(sound: Sound, time: F64) {
  context = @audio else return

  // A suspended clock stands still, so its sounds would pile up and then play all at once.
  if context.state != :running { return }
  offset = context.current_time - window.performance.now() / 1000.0
  if (offset - @clock_offset).abs() > allowed_drift { @clock_offset = offset }
  if not @buffers.has(sound) { @buffers[sound] = buffer_of(sound) }
  source = AudioBufferSourceNode(context, buffer: @buffers[sound])
  source.connect(StereoPannerNode(context, pan: side_of(sound))).connect(context.destination)
  source.start(max(time / 1000.0 + @clock_offset, 0.0))
}

fn buffer_of(sound: Sound) -> AudioBuffer {
  samples = sounds.render(sound).map(sample => F32(sample))
  buffer = AudioBuffer(length: samples.size, sample_rate: sample_rate)
  buffer.copy_to_channel(samples, 0)
  buffer
}

// Each sound comes from its player's side of the stage.
table side_of(sound: Sound) -> F64 {
  :strike         => -0.15
  :counter        => 0.15
  :pat or :splash => 0.3
  :shout(_)       => -0.45
}
