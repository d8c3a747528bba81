// Runs the clock, and books the editor's rhythm a cycle at a time.
import storage
import ./desk { Desk }
import ./editor
import ./metronome { Beat, Metronome }
import ./mixer
import ./overrun_notice
import ./performance { Performance, lead_in }
import ./speaker { Speaker }
import ./tempo { Tempo }

live saved_tempo = storage.slot("tempo", Tempo(12))

pub live ticks_a_second = @saved_tempo.value

pub var is_playing = false
pub var is_muted = false
pub var blows_landed = 0
pub var performance = Performance()

var metronome = Metronome(-lead_in, @ticks_a_second)

pub live cues = @performance.cues()
pub live tick = @metronome.tick()
pub live position = @metronome.position()

// The cards that landed on this tick or the one before.
pub live sounding = @cues.filter(cue => 0 <= @tick - cue.tick < 2).map(cue => cue.card)

pub fn toggle() {
  @is_playing = not @is_playing
  @performance = Performance()
  @metronome = Metronome(-lead_in, @ticks_a_second)
  overrun_notice.forget_coming()
  if @is_playing { Speaker.wake() } else { mixer.stop() }
}

pub fn toggle_mute() { @is_muted = not @is_muted }

pub fn set_tempo(tempo: Tempo) { @saved_tempo.set(tempo) }

// Waits for a frame, and gives the time on the page's clock. The frame's own time won't do, since
// on a busy page that can be long past.
fn next_frame() -> F64 {
  _ = await Window.next_frame()
  F64(Clock.monotonic_micros()) / 1000.0
}

task perform {
  run while @is_playing

  var last_page_ms = await next_frame()
  loop {
    now_page_ms = await next_frame()
    last_tick = @tick
    nearly_due = @metronome.advance(now_page_ms - last_page_ms, @ticks_a_second)
    last_page_ms = now_page_ms
    @blows_landed += @cues.count(
      cue => cue.action.kind.tool == :mallet and last_tick < cue.tick <= @tick
    )
    book_ahead(editor.desk)
    mixer.align_clocks(now_page_ms)
    for beat in nearly_due { sound(beat, now_page_ms) }
    overrun_notice.show_ended(@tick)
  }
}

fn book_ahead(desk: Desk) {
  claim before Performance.advance(_, given, _) { given == desk }

  booked = @performance.advance(desk, @tick)
  cycles = @performance.cycles
  for at in max(cycles.size - booked, 1)..cycles.size {
    overrun_notice.watch_change(cycles[at - 1], cycles[at])
  }
}

fn sound(beat: Beat, now_page_ms: F64) {
  heard = @cues.filter(cue => cue.tick == beat.tick and not @is_muted)
  mixer.play_tick(heard.map(cue => cue.action), now_page_ms + beat.delay_ms, @ticks_a_second)
}
