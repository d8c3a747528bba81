import ./actions { Kind }
import ./helpers { Sketch }

test "the first round of a large search has tried every drag" (kinds: [Kind; 16], sketch: Sketch) {
  set_time_limit(120s)
  begun = Search(sketch.with_kinds(kinds).score())
  first = after_round(begun, 0)
  var again = copy first
  again.try_every_drag()
  expect again.best == first.best
}

test "the time limit is for more than eight unpinned cards, however many are pinned" {
  var score = Score()
  for _ in 0..10 { score.add_action(:pat) }
  score.toggle_pin(0)
  expect is_large(score)
  score.toggle_pin(5)
  expect not is_large(score)
}
