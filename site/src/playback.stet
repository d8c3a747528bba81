// Runs the clock, and books the editor's rhythm a cycle at a time.
import ./editor
import ./performance { Performance }

// A swing begins before its blow lands, so each cycle is booked this many ticks early.
const lead_in = 5

// A slow frame, or a tab that was hidden, moves the clock on by no more than this.
const longest_frame_ms = 100.0

pub const slowest = 4
pub const fastest = 24

pub type Tempo = Int where slowest <= it <= fastest

pub var is_playing = false
pub var ticks_a_second: Tempo = 12
pub var performance = Performance()

// The tick that's being played, with the fraction of it that has gone by.
pub var position = F64(-lead_in)

pub live cues = @performance.cues()
pub live tick = @position.floor().to_int() else panic("the clock has run out")

// The actions that landed on this tick or the one before.
pub live sounding = @cues.filter(cue => 0 <= @tick - cue.tick < 2).map(cue => cue.action)

pub fn toggle() {
  @is_playing = not @is_playing
  @performance = Performance()
  @position = F64(-lead_in)
}

pub fn set_tempo(tempo: Tempo) { @ticks_a_second = tempo }

task perform {
  run while @is_playing

  var last_frame = await Window.next_frame()
  loop {
    now = await Window.next_frame()
    @position += min(now - last_frame, longest_frame_ms) * F64(@ticks_a_second) / 1000.0
    last_frame = now
    book_ahead()
  }
}

fn book_ahead() {
  while @performance.end() <= @tick + lead_in {
    @performance.forget(before: @tick - lead_in)
    @performance.book(editor.desk.rhythm)
  }
}
