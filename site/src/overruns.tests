import ./helpers { Sketch, rhythm_of, steady_pat }
import ./performance { Performance }
import ./rhythm { solve }

// The overruns when one score follows another, as in "Pat 1 → Pat 1: 3".
fn after_change(before: Str, after: Str) -> List<Text> {
  var performance = Performance()
  for written in [before, after] { performance.book(rhythm_of(written)) }
  between(performance.cycles[0], performance.cycles[1])
    .map(over => "{over.first.action.name()} → {over.second.action.name()}: {over.ticks}")
}

test "a wait is listed only once it's past its maximum" {
  expect after_change(steady_pat, "s1.p1_0-1-2.1-1-12-12n") == []
  expect after_change(steady_pat, "s1.p1_0-1-6.1-1-12-12n") == ["Pat 1 → Pat 1: 1"]
}

test "a wait is measured from its old maximum or the lowest new one, whichever is larger" {
  (waits, over) = each(
    ("1-1-11-11n", 3),
    ("1-1-12-13n", 2),
    ("1-1-0-20n.1-1-0-13n.1-1-0n.1-1-0-14n", 2),
    ("1-1-0-20n.1-1-0-11n", 3),
  )
  expect after_change(steady_pat, "s1.p1_0-1-8.{waits}") == ["Pat 1 → Pat 1: {over}"]
}

test "a wait isn't listed if the new score allows its length, or has no maximum there" {
  expect after_change(
    steady_pat,
    each(
      "s1.p1_0-1-8",
      "s1.p1_0-1-8.1-1-12n",
      "s1.p1_0-1-8.1-1-12-15n",
      "s1.p1_0-1-8.1-0-0-12n",
      "s1.p1_0-1-8-12",
      "s1.p2_0-1-8.1-1-12-12n",
    ),
  ) == []
}

test "a maximum is the same one if its minimum changes, or its cards move" {
  expect after_change(steady_pat, "c1.s1.p1_2-2-0-12n.1-2-8") == ["Pat 1 → Pat 1: 3"]
  expect after_change("s1.p1_1-0-0-4n", "p1.s1_0-1-0-4") == ["Pat 1 → Strike 1: 2"]
}

test "a wait within a cycle isn't measured into the next" {
  expect after_change("s1.p1_0-1-0-4", "s1.p1_0-1-3-4") == []
}

test "each wait that runs over is listed, but not its double" {
  waits = "1-1-12-12n.1-1-0-12n.0-1-0-18n"
  expect after_change("s1.p1_0-1-5.{waits}", "s1.p1.c1_0-1-6.{waits}") == ["Pat 1 → Pat 1: 1"]
  expect after_change("s1.p1.c1_0-1-5.1-1-12-12n.2-2-0-13n", "s1.p1.c1_0-1-8.1-1-12-12n.2-2-0-13n")
    == ["Pat 1 → Pat 1: 3", "Call 1 → Call 1: 2"]
}

test "nothing runs over while a rhythm is unchanged" (sketch: Sketch) {
  :solved(rhythm, _) = solve(sketch.score(max_actions: 4)) else return
  var performance = Performance()
  for _ in 0..2 { performance.book(rhythm) }
  expect between(performance.cycles[0], performance.cycles[1]) == []
}
