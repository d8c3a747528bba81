import ./helpers { Sketch, read_score }

fn suggested(written: Str, cause: Cause) -> Ticks? {
  score = read_score(written)
  suggest(score, solve(score), cause)?.ticks
}

test "a rhythm's waits are loosened a tick at a time, as far as they go" {
  expect suggested("s1.p1_0-1-9", :minimum(0)) == 8
  expect suggested("s1.p1_0-1-0", :minimum(0)) is none
  expect suggested("s1.p1_0-1-0-3.0-1-20n", :maximum(0)) == 4
}

test "a contradiction is mended from either side" {
  expect suggested("s1.p1_0-1-9-4", :minimum(0)) == 4
  expect suggested("s1.p1_0-1-9-4", :maximum(0)) == 9
}

test "nothing is suggested that would leave a contradiction" {
  expect suggested("s1.p1_0-1-9-1", :minimum(0)) is none
  expect suggested("s1.p1_0-1-9-1", :spacing) is none
}

test "a remedy is the first of a wait's looser values that mends the score" (sketch: Sketch) {
  score = sketch.score(max_actions: 4)
  verdict = solve(score)
  if verdict is :solved(_, _) { return }
  for bound in verdict.chain() {
    looser = List.filled_by(99, i => i + 1).filter_map(slack => loosen(score, bound.cause, slack))
    expect suggest(score, verdict, bound.cause) == looser.first_where(it => mends(score, it))
  }
}
