import ./actions { Kind }
import ./helpers { Sketch, read_score, rhythm_of, slow_pat, steady_pat }
import ./rhythm { solve }

fn heard(performance: Performance) -> List<Text> {
  performance.cues().map(cue => "{cue.action.name()} {cue.tick}")
}

test "one rhythm repeats without a gap" {
  var performance = Performance()
  for _ in 0..2 { performance.book(rhythm_of("s1.p1_0-1-4.1-0-5n")) }
  expect heard(performance) == ["Strike 1 0", "Pat 1 4", "Strike 1 9", "Pat 1 13"]
}

test "a new rhythm waits for a hand that's still in the mortar" {
  var performance = Performance()

  // The splash lands on the last tick of its cycle, and stays for three.
  performance.book(rhythm_of("c1.w1_0-1-6"))
  performance.book(rhythm_of("s1_"))
  expect heard(performance) == ["Call 1 0", "Splash 1 6", "Strike 1 9"]
}

test "a short cycle in between doesn't hide that hand" {
  var performance = Performance()
  for written in ["c1.w1_0-1-6", "_", "s1_"] {
    performance.forget(before: 1000)
    performance.book(rhythm_of(written))
  }

  expect heard(performance).last() == "Strike 1 9"
}

test "a wait ends on the card of its name, wherever that is, even if its first card is gone" {
  var performance = Performance()
  performance.book(rhythm_of("s1.p1.c1_0-1-20.2-1-20n"))
  performance.book(rhythm_of("p2.s1.p1_"))
  expect heard(performance)[2..] == ["Call 1 20", "Pat 2 36", "Strike 1 38", "Pat 1 40"]
}

test "a wait follows its card to a new kind, and doesn't end on the card that takes its name" {
  var desk = Desk(read_score("s1.p1_1-1-20n")), performance = Performance()
  performance.book(desk.rhythm)
  desk.change_kind(1, :splash)
  desk.change_kind(0, :pat)
  performance.book(desk.rhythm)
  expect heard(performance) == ["Strike 1 0", "Pat 1 2", "Pat 1 20", "Splash 1 22"]
}

// No card moves here, so the test can go by places, and needs no roll.
test "however the kinds change, each wait into the next cycle keeps its minimum" (
  sketch: Sketch,
  rounds: [[(Size, Kind); 2]; 3],
) {
  var desk = Desk(sketch.score(max_actions: 4)), performance = Performance()
  if not desk.is_solved() { return }
  performance.book(desk.rhythm)
  for at, changes in rounds {
    for (place, kind) in changes { desk.change_kind(place % desk.draft.actions.size, kind) }
    performance.book(desk.rhythm)
    (earlier, later) = (performance.cycles[at], performance.cycles[at + 1])
    for wait in desk.draft.waits.filter(wait => wait.reaches_next_cycle) {
      expect later.cue(wait.to).tick - earlier.cue(wait.from).tick >= wait.least
    }
  }
}

test "a wait that only the new score has holds nothing back" {
  var performance = Performance()
  for written in ["s1_", "s1_0-0-20n", "s1_0-0-20n"] { performance.book(rhythm_of(written)) }
  expect heard(performance) == ["Strike 1 0", "Strike 1 6", "Strike 1 26"]
}

test "forgetting changes nothing that's booked later" (sketches: List<Sketch>) {
  var whole = Performance(), recent = Performance()
  for sketch in sketches[..min(sketches.size, 8)] {
    :solved(rhythm, _) = solve(sketch.score(max_actions: 4)) else continue
    whole.book(rhythm)
    recent.book(rhythm)
    recent.forget(before: 100_000)
    expect recent.cycles.last() == whole.cycles.last() and recent.cycles.size <= 3
  }
}

test "an unchanged rhythm keeps its beat, however far the clock jumps" {
  desk = Desk(read_score(steady_pat))
  var performance = Performance()
  expect performance.advance(desk, -5) == 1 and performance.advance(desk, 6) == 0
  expect performance.advance(desk, 40) == 3
  expect performance.cycles.map(cycle => cycle.origin) == [0, 12, 24, 36]
}

// The slow rhythm ends on tick 22, and holds the quick one back until 38.
const quick_pat = "s1.p1.c1_0-1-2.1-0-2n.2-1-20n"

// The tick that the slow rhythm comes round on, if the change to the quick one is undone on this
// one.
fn origin_after_undo(tick: Int) -> Int {
  var desk = Desk(read_score(slow_pat)), performance = Performance()
  _ = performance.advance(desk, 0)
  desk.revise(read_score(quick_pat))
  _ = performance.advance(desk, tick)
  desk.revise(read_score(slow_pat))
  _ = performance.advance(desk, 40)
  performance.cycles[1].origin
}

test origin_after_undo {
  1  => 22
  17 => 22
  18 => 23
  32 => 37
}
