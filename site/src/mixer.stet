// Turns each tick into sounds. The metronome says when a tick is due on the page's clock. The mixer
// moves that time to the audio's clock, by the lead that audio_clock.stet keeps, and asks the gate
// whether each sound would be too soon there. The speaker plays those that aren't.
//
// All along that way, a time's name gives its clock and its unit. The clocks count milliseconds, as
// in `due_page_ms`. The gate counts whole microseconds for its proofs, as in `start_audio_us`.
import ./actions { Action }
import ./audio_clock { AudioClock }
import ./gate { Gate, Sent }
import ./sounds
import ./speaker { Speaker }
import ./tempo { Tempo }

// Where the audio's clock is in this frame, and the lead that sounds are to be set by.
data Alignment { now_audio_ms: F64, steady_lead_ms: F64 }

var clock = AudioClock()
var gate = Gate()

// It's none while the audio is suspended or has stalled, and then nothing is sent.
var alignment: Alignment? = none

// Call this on every frame, before its ticks.
pub fn align_clocks(now_page_ms: F64) {
  @alignment = none
  lead_ms = Speaker.lead_ms(now_page_ms) else return
  now_audio_ms = now_page_ms + lead_ms
  @gate.note_sounds_on_time(micros(now_page_ms), micros(now_audio_ms))
  steady_lead_ms = @clock.follow(now_page_ms, lead_ms) else return
  @alignment = Alignment { now_audio_ms, steady_lead_ms }
}

// Call this for every tick, even a silent one.
pub fn play_tick(actions: [Action], due_page_ms: F64, ticks_a_second: Tempo) {
  claim before Speaker.play(_, time) {
    last Gate.admit(_, admitted) returned true and admitted.start_audio_us == micros(time)
  }

  for action in actions {
    aligned = @alignment else break
    start_audio_ms = max(due_page_ms + aligned.steady_lead_ms, aligned.now_audio_ms)
    sent = Sent {
      kind: action.kind,
      due_page_us: micros(due_page_ms),
      start_audio_us: micros(start_audio_ms),
    }

    if @gate.admit(sent) { Speaker.play(sounds.sound_of(action), start_audio_ms) }
  }

  @gate.count_tick(ticks_a_second)
}

pub fn stop() { @gate.stop_counting() }

fn micros(ms: F64) -> Int {
  (ms * 1000.0).round().to_int() else panic("a clock has no time")
}
