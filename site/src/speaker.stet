// Plays the synthesized sounds through the browser. It's a port so that tests can listen.
import browser
import ./sounds { Sound, sample_rate }

pub port Speaker {
  // A browser allows sound only after a click or a key press, so call this from one.
  wake()

  // How far the audio's own clock is ahead of the page's, or none while the audio is suspended.
  lead_ms(now_page_ms: F64) -> F64?

  // A sound whose time has gone by is played at once.
  play(sound: Sound, start_audio_ms: F64)
}

var audio: AudioContext? = none
var buffers = Map<Sound, AudioBuffer>()

pub data BrowserSpeaker {}

pub BrowserSpeaker is Speaker {
  fn wake(self) { start_audio() }

  fn lead_ms(self, now_page_ms: F64) -> F64? { (try now_audio_ms()) - now_page_ms }

  fn play(self, sound: Sound, start_audio_ms: F64) { schedule(sound, start_audio_ms) }
}

action start_audio() {
  restart if running

  if @audio is none and window.supports("AudioContext") { @audio = AudioContext() }
  context = @audio else return

  // If the browser refuses, the team performs in silence.
  await context.resume() catch _ { return }
}

fn now_audio_ms() -> F64? {
  context = try @audio
  if context.state == :running { context.current_time * 1000.0 } else { none }
}

fn schedule(sound: Sound, start_audio_ms: F64) {
  context = @audio else return
  if not @buffers.has(sound) { @buffers[sound] = buffer_of(sound) }
  source = AudioBufferSourceNode(context, buffer: @buffers[sound])
  source.connect(StereoPannerNode(context, pan: side_of(sound))).connect(context.destination)
  source.start(max(start_audio_ms / 1000.0, 0.0))
}

fn buffer_of(sound: Sound) -> AudioBuffer {
  samples = sounds.render(sound).map(sample => F32(sample))
  buffer = AudioBuffer(length: samples.size, sample_rate: sample_rate)
  buffer.copy_to_channel(samples, 0)
  buffer
}

// Each sound comes from its player's side of the stage.
table side_of(sound: Sound) -> F64 {
  :strike         => -0.15
  :counter        => 0.15
  :pat or :splash => 0.3
  :shout(_)       => -0.45
}
