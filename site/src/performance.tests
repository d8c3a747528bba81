import ./helpers { Sketch, rhythm_of }
import ./rhythm { solve }

fn heard(performance: Performance) -> List<Text> {
  performance.cues().map(cue => "{cue.action.name()} {cue.tick}")
}

test "one rhythm repeats without a gap" {
  var performance = Performance()
  for _ in 0..2 { performance.book(rhythm_of("s1.p1_0-1-4.1-0-5n")) }
  expect heard(performance) == ["Strike 1 0", "Pat 1 4", "Strike 1 9", "Pat 1 13"]
}

test "a new rhythm waits for a hand that's still in the mortar" {
  var performance = Performance()

  // The splash lands on the last tick of its cycle, and stays for three.
  performance.book(rhythm_of("c1.w1_0-1-6"))
  performance.book(rhythm_of("s1_"))
  expect heard(performance) == ["Call 1 0", "Splash 1 6", "Strike 1 9"]
}

test "a short cycle in between doesn't hide that hand" {
  var performance = Performance()
  for written in ["c1.w1_0-1-6", "_", "s1_"] {
    performance.forget(before: 1000)
    performance.book(rhythm_of(written))
  }

  expect heard(performance).last() == "Strike 1 9"
}

test "a wait ends on the card of its name, wherever that is, even if its first card is gone" {
  var performance = Performance()
  performance.book(rhythm_of("s1.p1.c1_0-1-20.2-1-20n"))
  performance.book(rhythm_of("p2.s1.p1_"))
  expect heard(performance)[2..] == ["Call 1 20", "Pat 2 36", "Strike 1 38", "Pat 1 40"]
}

test "a wait that only the new score has holds nothing back" {
  var performance = Performance()
  for written in ["s1_", "s1_0-0-20n", "s1_0-0-20n"] { performance.book(rhythm_of(written)) }
  expect heard(performance) == ["Strike 1 0", "Strike 1 6", "Strike 1 26"]
}

test "forgetting changes nothing that's booked later" (sketches: List<Sketch>) {
  var whole = Performance(), recent = Performance()
  for sketch in sketches[..min(sketches.size, 8)] {
    :solved(rhythm, _) = solve(sketch.score(max_actions: 4)) else continue
    whole.book(rhythm)
    recent.book(rhythm)
    recent.forget(before: 100_000)
    expect recent.cycles.last() == whole.cycles.last() and recent.cycles.size <= 3
  }
}
