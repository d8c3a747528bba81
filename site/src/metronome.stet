// Turns time into ticks. A tick's sounds are sent early and can't be called back, so its time is
// fixed from then on, and a new tempo only reaches the ticks after it.
import ./tempo { Tempo }

// A slow frame, or a tab that was hidden, moves the clock on by no more than this.
const longest_frame_ms = 100.0

// Sounds are sent this far ahead, which is longer than any frame, so that each starts on time.
const lookahead_ms = 120.0

// A tick, and the milliseconds until it begins.
pub data Beat { tick: Int, delay_ms: F64 }

// The beats run from the tick that's being played to the first that hasn't been handed out.
pub type Metronome { beats: List<Beat> }

// The first tick has begun already, and is never handed out.
pub fn Metronome.new(first_tick: Int, tempo: Tempo) -> Metronome {
  first = Beat { tick: first_tick, delay_ms: 0.0 }
  Metronome { beats: [first, first.next(tempo)] }
}

fn Beat.next(self, tempo: Tempo) -> Beat {
  Beat { tick: @tick + 1, delay_ms: @delay_ms + 1000.0 / F64(tempo) }
}

pub fn Metronome.tick(self) -> Int { @beats[0].tick }

// The tick that's being played, with the fraction of it that has gone by.
pub fn Metronome.position(self) -> F64 {
  F64(@tick()) - @beats[0].delay_ms / (@beats[1].delay_ms - @beats[0].delay_ms)
}

// Lets a frame go by, and hands out the ticks that are now nearly due.
pub fn Metronome.advance(edit self, frame_ms: F64, tempo: Tempo) -> List<Beat> {
  for edit beat in @beats { beat.delay_ms -= min(frame_ms, longest_frame_ms) }

  var due = List<Beat>()
  loop {
    last = copy @beats[@beats.size - 1]
    if last.delay_ms > lookahead_ms { break }
    due.push(last)
    @beats.push(last.next(tempo))
  }

  while @beats[1].delay_ms <= 0.0 { @beats.remove(0) }
  due
}
