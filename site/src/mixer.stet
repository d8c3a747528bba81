// Sends each tick's sounds to the speaker, apart from any that would be heard too soon. Times are
// in milliseconds, on the page's clock.
import ./actions { Action }
import ./audio_clock { AudioClock }
import ./gate { Gate, Sent }
import ./sounds
import ./speaker { Speaker }
import ./tempo { Tempo }

var clock = AudioClock()
var limits = Gate()

// What the audio's clock said in this frame, and the lead to set sounds by. It's none in a stall.
var reading: (F64, F64)? = none

// Call this on every frame, before its ticks.
pub fn listen(now: F64) {
  @reading = none
  lead = Speaker.lead(now) else return
  @limits.listen(micros(now), micros(now + lead))
  @reading = (now + lead, @clock.follow(now, lead) else return)
}

// Call this for every tick, even a silent one.
pub fn play_tick(actions: [Action], due: F64, ticks_a_second: Tempo) {
  claim before Speaker.play(_, time) {
    last Gate.admit(_, admitted) returned true and admitted.start == micros(time)
  }

  for action in actions {
    (audio_now, lead) = @reading else break
    start = max(due + lead, audio_now)
    if @limits.admit(Sent { kind: action.kind, due: micros(due), start: micros(start) }) {
      Speaker.play(sounds.sound_of(action), start)
    }
  }

  @limits.count_tick(ticks_a_second)
}

pub fn stop() { @limits.stop_counting() }

fn micros(time: F64) -> Int {
  (time * 1000.0).round().to_int() else panic("a clock has no time")
}
