import ./performance { lead_in }

type FrameMs = Int where 0 <= it <= 300

test "each tick is handed out once, after it's booked and before it's due" (
  frames: List<(FrameMs, Tempo)>,
  first: Tempo,
) {
  var metronome = Metronome(-lead_in, first), latest = -lead_in
  for (frame_ms, tempo) in frames {
    before = metronome.position()
    for beat in metronome.advance(F64(frame_ms), tempo) {
      expect beat.tick == latest + 1 and beat.tick < metronome.tick() + lead_in
      expect beat.tick < 0 or beat.delay_ms > 0.0
      latest = beat.tick
    }

    expect metronome.position() >= before
  }
}

test "a tick is shown when it's heard, though the tempo has changed since it was handed out" {
  var metronome = Metronome(0, 4)
  expect metronome.advance(100.0, 4) == []
  expect metronome.advance(50.0, 4) == [Beat { tick: 1, delay_ms: 100.0 }]
  _ = metronome.advance(100.0, 24)
  expect metronome.position() == 1.0
}
