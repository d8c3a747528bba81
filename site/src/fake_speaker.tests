// The one speaker that the tests listen to, and their helpers for a team that's playing. Times are
// in milliseconds.
import test_tabs { BrowserTab, wait }
import ./helpers { open_score }
import ./sounds { Sound }
import ./speaker { Speaker }
import ./tempo { Tempo }

// A stall's times are on the page's clock.
pub data Stall { from: F64, length: F64 }

pub fn Stall.end(self) -> F64 { @from + @length }

// Its clock is the page's own, unless it's told to stall, to run at another speed, or to move in
// steps as a real one does.
pub data FakeSpeaker { stalls: List<Stall> = [], speed: F64 = 1.0, step: F64? = none }

pub FakeSpeaker is Speaker {
  fn wake(self) {}

  fn lead_ms(self, now_page_ms: F64) -> F64? {
    var played = now_page_ms
    for stall in @stalls {
      played -= (now_page_ms - stall.from).clamp(0.0, stall.length)
    }

    step = @step else return played * @speed - now_page_ms
    (played * @speed / step).ceil() * step - now_page_ms
  }

  fn play(self, _sound: Sound, _start_audio_ms: F64) {}
}

// At this tempo a tick is a round 100 ms.
pub const test_tempo: Tempo = 10

// Starts a score, and plays it to the middle of tick 0.
pub fn start_team(written: Str) -> BrowserTab {
  tab = open_score(written, tempo: test_tempo)
  tab.click("Start pounding")
  wait(5500ms / test_tempo)
  tab
}

pub fn wait_ticks(count: Int) { wait(1s * count / test_tempo) }

// Every sound so far, with its time in ticks from the first.
pub fn heard(tempo: Tempo = test_tempo) -> List<(Sound, F64)> {
  calls = Speaker.play.calls
  calls.map(call => {
    seconds = (call.args.start_audio_ms - calls[0].args.start_audio_ms) / 1000.0
    (call.args.sound, (seconds * F64(tempo)).round_to(3))
  })
}

pub fn times_of(wanted: Sound, tempo: Tempo = test_tempo) -> List<F64> {
  heard(tempo: tempo).filter(((sound, _)) => sound == wanted).map(((_, time)) => time)
}
