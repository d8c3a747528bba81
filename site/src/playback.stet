// Runs the clock, and books the editor's rhythm a cycle at a time.
import storage
import widgets/toasts
import ./desk { Desk }
import ./editor
import ./overruns { Overrun }
import ./performance { Performance, lead_in }
import ./sounds
import ./speaker { Speaker }
import ./tempo { Tempo }

// A slow frame, or a tab that was hidden, moves the clock on by no more than this.
const longest_frame_ms = 100.0

// Sounds are sent this far ahead, which is longer than any frame, so that each starts on time.
const lookahead_ms = 120.0

pub var is_playing = false
pub var is_muted = false
pub var blows_landed = 0
pub var performance = Performance()

// The tick that's being played, with the fraction of it that has gone by.
pub var position = F64(-lead_in)

// The first tick whose sounds haven't been sent to the speaker.
var next_to_sound = 0

// The waits that are booked to run over their maximums, and haven't ended yet.
var coming_overruns = List<Overrun>()

live saved_tempo = storage.slot("tempo", Tempo(12))

pub live ticks_a_second = @saved_tempo.value
pub live cues = @performance.cues()
pub live tick = @position.floor().to_int() else panic("the clock has run out")

// The actions that landed on this tick or the one before.
pub live sounding = @cues.filter(cue => 0 <= @tick - cue.tick < 2).map(cue => cue.action)

pub fn toggle() {
  @is_playing = not @is_playing
  @performance = Performance()
  @position = F64(-lead_in)
  @next_to_sound = 0
  @coming_overruns = []
  if @is_playing { Speaker.wake() }
}

pub fn toggle_mute() { @is_muted = not @is_muted }

pub fn set_tempo(tempo: Tempo) { @saved_tempo.set(tempo) }

task perform {
  run while @is_playing

  var last_frame = await Window.next_frame()
  loop {
    now = await Window.next_frame()
    last_tick = @tick
    @position += min(now - last_frame, longest_frame_ms) * F64(@ticks_a_second) / 1000.0
    last_frame = now
    @blows_landed += @cues.count(
      cue => cue.action.kind.tool == :mallet and last_tick < cue.tick <= @tick
    )
    book_ahead(editor.desk)
    sound_ahead(now)
    report_overruns()
  }
}

fn book_ahead(desk: Desk) {
  claim before Performance.advance(_, given, _) { given == desk }

  booked = @performance.advance(desk, @tick)
  cycles = @performance.cycles
  for at in max(cycles.size - booked, 1)..cycles.size {
    @coming_overruns += overruns.between(cycles[at - 1], cycles[at])
  }
}

// They're shown as warnings, since those don't replace each other when several come at once.
fn report_overruns() {
  for overrun in @coming_overruns {
    if overrun.second.tick <= @tick { toasts.show(overrun.notice(), kind: :warning) }
  }

  @coming_overruns.retain(overrun => overrun.second.tick > @tick)
}

// Sends the speaker each tick that's nearly due.
fn sound_ahead(now: F64) {
  loop {
    delay = (F64(@next_to_sound) - @position) * 1000.0 / F64(@ticks_a_second)
    if delay > lookahead_ms { return }
    for cue in @cues {
      if cue.tick == @next_to_sound and not @is_muted {
        Speaker.play(sounds.sound_of(cue.action), now + delay)
      }
    }

    @next_to_sound += 1
  }
}
