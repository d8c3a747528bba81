import ./helpers { Sketch, read_score, score_of, with_pins }
import ./score { Wait }

fn pat_after(least: Int, most: Int) -> Score {
  score_of([:strike, :pat], [Wait { from: 0, to: 1, least, most }])
}

test "the last valid rhythm outlasts any number of contradictions" {
  var desk = Desk(pat_after(5, 9))
  desk.revise(pat_after(5, 4))
  desk.revise(pat_after(8, 4))
  expect not desk.is_solved() and desk.draft == pat_after(8, 4)
  expect desk.rhythm.timing.starts == [0, 5]
  desk.revise(pat_after(8, 8))
  expect desk.is_solved() and desk.rhythm.timing.starts == [0, 8]
}

test "a desk that opens on a contradiction is silent" {
  expect Desk(pat_after(5, 4)).rhythm == Rhythm.silent()
}

test "after any edits, the rhythm is that of the last valid score" (sketches: List<Sketch>) {
  var desk = Desk(Score()), last_valid = Score()
  for sketch in sketches[..min(sketches.size, 8)] {
    score = sketch.score(max_actions: 4)
    desk.revise(score)
    if solve(score) is :solved(_, _) { last_valid = score }
    expect desk.draft == score and desk.rhythm == Desk(last_valid).rhythm
  }
}

test "pins change neither the verdict nor the rhythm" (sketch: Sketch, pins: List<Bool>) {
  var desk = Desk(pat_after(5, 9))
  desk.revise(sketch.score(max_actions: 4))
  before = copy desk
  desk.revise(with_pins(before.draft, pins))
  expect desk.verdict == before.verdict and desk.rhythm == before.rhythm
}

test "a card that comes back to its kind leaves the rhythm as it was" {
  var desk = Desk(read_score("s1.k1.p1_0-1-2-3"))
  before = copy desk.rhythm
  for kind in [Kind.strike, :call, :pat, :counter] { desk.change_kind(1, kind) }
  expect desk.rhythm == before
}

test "a removed card's tick doesn't go to a card that's given its name, or to that one's old name" {
  var desk = Desk(read_score("s1.p1.c1_0-1-4.1-2-3"))
  desk.revise(read_score("s1.p1_0-1-4-3"))
  desk.change_kind(1, :call)
  desk.revise(read_score("s1.c1.p1_0-1-4-3"))
  expect desk.draft.actions.map(action => desk.start_of(action)) == [some(0), some(4), none]
}
