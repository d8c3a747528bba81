import test_tabs { wait }
import ./fake_speaker { FakeSpeaker }
import ./helpers { open_score }
import ./sounds { Sound }
import ./speaker { Speaker }

with test_tabs, Speaker = FakeSpeaker {}

test "a jump in tempo doesn't bring the mallet down before the hand" {
  tab = open_score("p1.s1_", tempo: 4)
  tab.click("Start pounding")
  while Speaker.play.calls.is_empty() { wait(5ms) }
  tab.type("Ticks a second", "24")
  wait(600ms)

  // The strike is two ticks after the pat, which is 83 ms at the fastest tempo.
  calls = Speaker.play.calls
  expect calls[1].args.start_audio_ms - calls[0].args.start_audio_ms >= 83.0
}

type Pause = Int where 0 <= it <= 400

test "however the tempo changes, each wait is heard for its ticks at the tempos chosen" (
  first: Tempo,
  changes: [(Pause, Tempo); 3],
  is_jerky: Bool,
) {
  // Each of these lands two ticks after the one before.
  order = [Sound.pat, :strike, :pat, :counter]
  tab = open_score("p1.s1.p2.k1_", tempo: first)
  tab.set_frame_rate(if is_jerky { 11 } else { 30 })
  tab.click("Start pounding")
  while Speaker.play.calls.is_empty() { wait(30ms) }
  for (pause, chosen) in changes {
    wait(1ms * pause)
    tab.type("Ticks a second", "{chosen}")
  }

  wait(1500ms)
  calls = Speaker.play.calls
  for at, call in calls { expect call.args.sound == order[at % order.size] }

  paces = List.filled_by(
    calls.size - 1,
    at => (2000.0 / (calls[at + 1].args.start_audio_ms - calls[at].args.start_audio_ms)).round_to(
      3
    ),
  )
  tempos = [F64(first)] + changes.map(((_, chosen)) => F64(chosen))
  for pace in paces {
    expect tempos.any(chosen => chosen <= pace) and tempos.any(chosen => chosen >= pace)
  }

  expect paces.last() == tempos.last()
}
