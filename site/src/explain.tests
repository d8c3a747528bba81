import ./helpers { Sketch, read_score }
import ./rhythm { solve }

fn told(written: Str) -> List<Text> {
  passages(Desk(read_score(written))).flat_map(
    passage => passage.steps.map(step => "{step.route} {step.amount}: {step.reason}")
      + [passage.conclusion]
  )
}

test "an empty score has no chain" { expect told("_").is_empty() }

test "the mortar's own waits are named" {
  expect told("s1.p1.k1.w1_") == [
    "Strike 1 → Pat 1 ≥ 2: The mallet has to get out",
    "Pat 1 → Counter 1 ≥ 2: The hand has to get out",
    "Counter 1 → Splash 1 ≥ 2: The mallet has to get out",
    "Splash 1 → Strike 1 ≥ 3: The hand has to get out",
    "2 + 2 + 2 + 3 = 9 ticks, so a cycle takes at least 9.",
  ]
}

test "a chain over two cycles is halved and rounded up" {
  expect told("s1.p1_0-1-10n.1-0-5n").last()
    == "10 + 5 = 15 ticks over 2 cycles, so a cycle takes at least 8."
}

test "a maximum can be part of the limit" {
  expect told("s1.p1_0-1-0-3.0-1-20n").last() == "20 − 3 = 17 ticks, so a cycle takes at least 17."
}

test "a contradiction is told forward, and ends on the maximum that it breaks" {
  expect told("s1.c1.p1_0-2-0-6.1-2-4.0-1-3") == [
    "Strike 1 → Call 1 ≥ 3: Your minimum",
    "Call 1 → Pat 1 ≥ 4: Your minimum",
    "Strike 1 → Pat 1 ≤ 6: Your maximum",
    "This needs at least 3 + 4 = 7 ticks, but allows at most 6 ticks.",
  ]
}

test "of several contradictions, one with a single maximum and a single chain is told" {
  expect told("s1.c1.p1.k1.w1.s2.p2_0-2-7.1-5-2-3.4-3-6-7n.2-5-5.3-6-2-3.5-4-4n") == [
    "Counter 1 → Splash 1 ≥ 2: The mallet has to get out",
    "Splash 1 → Strike 2 ≥ 3: The hand has to get out",
    "Strike 2 → Pat 2 ≥ 2: The mallet has to get out",
    "Counter 1 → Pat 2 ≤ 3: Your maximum",
    "This needs at least 2 + 3 + 2 = 7 ticks, but allows at most 3 ticks.",
  ]
}

test "a wait against the order of the cards goes round in a circle" {
  expect told("s1.c1_1-0-1") == [
    "Strike 1 → Call 1 ≥ 0: The cards are in this order",
    "Call 1 → Strike 1 ≥ 1: Your minimum",
    "Strike 1 would have to land 0 + 1 = 1 tick after itself.",
  ]
}

test "a cycle that's too short for its work is told as two chains" {
  expect told("s1_0-0-0-5n") == [
    "Strike 1 → Strike 1 ≥ 6: The mallet has to go up again",
    "A cycle takes at least 6 ticks.",
    "Strike 1 → Strike 1 ≤ 5: Your maximum",
    "A cycle takes at most 5 ticks.",
  ]
  expect told("s1.p1_0-1-0-1n").last() == "1 − 2 = −1 ticks, which leaves no time for a cycle."
}

test "a chain of one step says its number once" {
  expect told("s1.p1_0-1-9.0-0-0-10n").last() == "A cycle takes at most 10 ticks."
  expect told("s1_0-0-0-1n").last() == "A cycle takes at most 1 tick."
  expect told("s1_0-0-0-0n").last() == "A maximum of 0 ticks leaves no time for a cycle."
  expect told("s1_0-0-10n").last() == "A cycle takes at least 10 ticks."
  expect told("s1_0-0-3").last() == "Strike 1 would have to land 3 ticks after itself."
}

test "the limiting chain always comes to the length of the cycle" (sketch: Sketch) {
  score = sketch.score()
  :solved(rhythm, limit) = solve(score) else return
  unit = if limit.size == 1 { " ticks" } else { "" }
  expect passage(score, limit).conclusion.ends_with(" at least {rhythm.timing.period}{unit}.")
}
