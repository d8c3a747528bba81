import ./helpers { Sketch, score_of, with_pins }
import ./score { Wait }

fn pat_after(least: Int, most: Int) -> Score {
  score_of([:strike, :pat], [Wait { from: 0, to: 1, least, most }])
}

test "the last valid rhythm outlasts any number of contradictions" {
  var desk = Desk(pat_after(5, 9))
  desk.revise(pat_after(5, 4))
  desk.revise(pat_after(8, 4))
  expect not desk.is_solved() and desk.draft == pat_after(8, 4)
  expect desk.rhythm.timing.starts == [0, 5]
  desk.revise(pat_after(8, 8))
  expect desk.is_solved() and desk.rhythm.timing.starts == [0, 8]
}

test "a desk that opens on a contradiction is silent" {
  expect Desk(pat_after(5, 4)).rhythm == Rhythm.silent()
}

test "after any edits, the rhythm is that of the last valid score" (sketches: List<Sketch>) {
  var desk = Desk(Score()), last_valid = Score()
  for sketch in sketches[..min(sketches.size, 8)] {
    score = sketch.score(max_actions: 4)
    desk.revise(score)
    if solve(score) is :solved(_, _) { last_valid = score }
    expect desk.draft == score and desk.rhythm == Desk(last_valid).rhythm
  }
}

test "pins change neither the verdict nor the rhythm" (sketch: Sketch, pins: List<Bool>) {
  var desk = Desk(pat_after(5, 9))
  desk.revise(sketch.score(max_actions: 4))
  before = copy desk
  desk.revise(with_pins(before.draft, pins))
  expect desk.verdict == before.verdict and desk.rhythm == before.rhythm
}
