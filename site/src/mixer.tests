// What the mixer and its gate let through, whether the audio stalls or runs smoothly. Times are in
// milliseconds.
import test_tabs { wait }
import ./actions { Kind, spacing }
import ./fake_speaker { FakeSpeaker, Stall }
import ./helpers { open_score, rhythm_of, score_of }
import ./notation
import ./sounds { Sound }

// A real audio clock moves in steps of about this many milliseconds.
const usual_step = 10.0

const unstalled = FakeSpeaker { step: usual_step }

// A sound's start on the audio's clock, and when that's heard, on the page's.
data Heard { kind: Kind, start: F64, time: F64 }

fn heard_from(speaker: FakeSpeaker) -> List<Heard> {
  Speaker.play.calls.map(call => {
    var time = call.args.start_audio_ms / speaker.speed
    for stall in speaker.stalls {
      if time > stall.from { time += stall.length }
    }

    Heard { kind: kind_of(call.args.sound), start: call.args.start_audio_ms, time }
  })
}

table kind_of(sound: Sound) -> Kind {
  :strike   => :strike
  :counter  => :counter
  :pat      => :pat
  :splash   => :splash
  :shout(_) => :call
}

fn gaps(sounds: [Heard]) -> List<F64> {
  List.filled_by(sounds.size - 1, at => sounds[at + 1].start - sounds[at].start)
}

const three_stalls = FakeSpeaker {
  step: usual_step,
  stalls: [
    Stall { from: 2000.0, length: 100.0 },
    Stall { from: 5000.0, length: 500.0 },
    Stall { from: 8000.0, length: 2000.0 },
  ],
}

test "after a stall no two sounds are too close, and a second later they're even again"
    with test_tabs, Speaker = three_stalls {
  tab = open_score("s1.p1.k1.p2_")
  wait(each(0ms, 55ms, 110ms))
  tab.click("Start pounding")
  wait(13s)
  heard = heard_from(three_stalls)
  expect gaps(heard).all(gap => gap >= 146.0) and tab.is_visible("Stop")
  for stall in three_stalls.stalls {
    back = heard.filter(sound => 1000.0 <= sound.time - stall.end() < 2400.0)
    expect back.size >= 8 and gaps(back).all(gap => 166.0 <= gap <= 167.5)
  }
}

const six = "s1.c1.w1.k1.c2.p1_"
const six_kinds = [Kind.strike, :call, :splash, :counter, :call, :pat]

test "with no stall all six are heard in every cycle, the calls with the blows"
    with test_tabs, Speaker = unstalled {
  tab = open_score(six, tempo: 24)
  tab.click("Start pounding")
  for tempo in [4, 24] {
    wait(2100ms)
    tab.type("Ticks a second", "{tempo}")
  }

  wait(2s)
  heard = heard_from(unstalled)
  expect heard.size > 60
  for at, sound in heard {
    expect sound.kind == six_kinds[at % 6]
    if sound.kind == :call { expect sound.start == heard[at - 1].start }
  }
}

const long_stall = FakeSpeaker {
  step: usual_step,
  stalls: [Stall { from: 1500.0, length: 2000.0 }],
}

test "after a long stall, the mortar and the caller still take one thing at a time"
    with test_tabs, Speaker = long_stall {
  tab = open_score(six, tempo: 24)
  wait(42ms * each(0..9))
  tab.click("Start pounding")
  wait(5s)
  heard = heard_from(long_stall).sorted_by(sound => sound.start)
  in_mortar = heard.filter(sound => sound.kind != :call)
  for at, gap in gaps(in_mortar) {
    expect gap >= if in_mortar[at].kind == :splash { 105.0 } else { 63.0 }
  }

  expect gaps(heard.filter(sound => sound.kind == :call)).all(gap => gap >= 146.0)
}

const early_stall = FakeSpeaker {
  step: usual_step,
  stalls: [Stall { from: 1300.0, length: 300.0 }],
}

test "a blow that was heard before a stall doesn't keep out the next, even at the slowest tempo"
    with test_tabs, Speaker = early_stall {
  open_score("s1_", tempo: 4).click("Start pounding")
  wait(6s)
  heard = heard_from(early_stall)
  expect heard.map(sound => ((sound.time - heard[0].time) / 100.0).round())
    == [0.0, 15.0, 30.0, 45.0]
}

test "a quick stop and start doesn't cost the first blow" with test_tabs, Speaker = unstalled {
  tab = open_score("s1_", tempo: 4)
  tab.click("Start pounding")
  while Speaker.play.calls.is_empty() { wait(10ms) }
  for _ in 0..2 { tab.press("p") }
  wait(1500ms)
  expect Speaker.play.calls.size == 2
}

type Count = Int where 1 <= it <= 5
type Pause = Int where 0 <= it <= 1500
type Length = Int where 0 <= it <= 2500
type Step = Int where 3 <= it <= 90

// Each stall comes some time after the one before, and the first after the first sound.
fn stalling(drawn: [(Pause, Length)]) -> FakeSpeaker {
  var stalls = List<Stall>()
  for (pause, length) in drawn {
    from = (stalls.last()?.end() else 1500.0) + F64(pause)
    stalls.push(Stall { from, length: F64(length) })
  }

  FakeSpeaker { step: usual_step, stalls }
}

// With no waits, every card lands as soon as the team's limits let it.
fn tightest(kinds: [Kind], count: Count) -> Text { notation.write(score_of(kinds[..count], [])) }

test "whatever the stalls, what's heard keeps the limits, and is soon on its tick again" (
  kinds: [Kind; 5],
  count: Count,
  tempo: Tempo,
  stalls: [(Pause, Length); 2],
) with test_tabs, Speaker = stalling(stalls) {
  (speaker, tick) = (stalling(stalls), 1000.0 / F64(tempo))
  back = speaker.stalls[1].end() + 1000.0
  open_score(tightest(kinds, count), tempo: tempo).click("Start pounding")
  wait(1ms * (1500 + stalls.sum(((pause, length)) => pause + length) + 3500))
  heard = heard_from(speaker)
  for at, later in heard {
    for earlier in heard[..at] {
      limit = F64(spacing(earlier.kind, later.kind)) * tick
      expect limit == 0.0 or later.time - earlier.time >= limit - 20.0
    }
  }

  // From then on each card is heard on its tick, unless that's too soon after one that was late.
  timing = rhythm_of(tightest(kinds, count)).timing
  var due = List<(Kind, F64)>()
  for cycle in 0..200 {
    for at, lands in timing.starts {
      due.push((kinds[at], heard[0].time + F64(cycle * timing.period + lands) * tick))
    }
  }

  late = heard.filter(sound => not due.any(((kind, time)) => sound.is_near(kind, time, 10.0)))
  for sound in heard.filter(sound => sound.time >= back) {
    expect due.any(((kind, time)) => sound.is_near(kind, time, 50.0))
  }

  for (kind, time) in due.filter(((_, time)) => back <= time < back + 2000.0) {
    expect heard.any(sound => sound.is_near(kind, time, 50.0))
      or late.any(sound => time < sound.time + F64(spacing(sound.kind, kind)) * tick)
  }
}

fn Heard.is_near(self, kind: Kind, time: F64, within: F64) -> Bool {
  @kind == kind and (@time - time).abs() <= within
}

// In thousandths. No real clock is out by more.
type Drift = Int where -1 <= it <= 1

fn smooth(step: Step, drift: Drift) -> FakeSpeaker {
  FakeSpeaker { step: F64(step), speed: 1.0 + F64(drift) / 1000.0 }
}

test "while the audio runs, no sound is left out, whatever its clock, the frames and the tempo" (
  kinds: [Kind; 5],
  count: Count,
  step: Step,
  drift: Drift,
  changes: [(Pause, Tempo, Bool); 3],
) with test_tabs, Speaker = smooth(step, drift) {
  tab = open_score(tightest(kinds, count), tempo: 24)
  tab.click("Start pounding")
  for (pause, tempo, is_jerky) in changes {
    wait(1ms * pause)
    tab.type("Ticks a second", "{tempo}")
    tab.set_frame_rate(if is_jerky { 20 } else { 60 })
  }

  wait(3s)
  heard = heard_from(smooth(step, drift))
  expect heard.size >= 2
  for at, sound in heard { expect sound.kind == kinds[at % count] }
  expect gaps(heard).all(gap => gap < 1600.0)
}
