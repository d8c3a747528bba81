import ./helpers { Sketch, read_score, score_of, with_pins }
import ./notation

fn names(score: Score) -> List<Text> { score.actions.map(action => action.name()) }

test "a new action takes the lowest number that its kind has free" {
  var score = score_of([:strike, :pat, :strike], [])
  expect names(score) == ["Strike 1", "Pat 1", "Strike 2"]
  score.remove_action(0)
  score.add_action(:strike)
  expect names(score) == ["Pat 1", "Strike 2", "Strike 1"]
}

test "a score fills up at 16 actions and 32 waits" {
  var score =
    score_of(List.filled(15, Kind.pat), List.filled(31, Wait { from: 0, to: 1, least: 1 }))
  expect score.add_action(:pat) == Action { kind: :pat, number: 16 }
  expect score.add_action(:call) is none
  expect score.add_wait(Wait { from: 1, to: 2, least: 1 }) == 31
  expect score.add_wait(Wait { from: 2, to: 3, least: 1 }) is none
}

test "removing an action removes its waits, and the others keep their actions" {
  var score = score_of(
    [:strike, :pat, :call],
    [
      Wait { from: 0, to: 1, least: 3 },
      Wait { from: 0, to: 2, least: 4 },
      Wait { from: 1, to: 2, least: 5 },
    ],
  )
  score.remove_action(1)
  expect score.waits == [Wait { from: 0, to: 1, least: 4 }]
}

test "a wait follows its actions when one is moved" {
  (from, to) = (each(0..4), each(0..4))
  var score = score_of([:strike, :pat, :call, :splash], [Wait { from: 1, to: 2, least: 3 }])
  moved = copy score.actions[from]
  score.move_action(from, to)
  wait = score.waits[0]
  expect score.actions[to] == moved
  expect score.actions[wait.from].kind == :pat and score.actions[wait.to].kind == :call
  expect wait.reaches_next_cycle == (wait.to < wait.from)
}

test "a wait that skips a turn still reaches the next cycle after a move" {
  var score =
    score_of([:strike, :pat, :call], [Wait { from: 0, to: 1, least: 3, reaches_next_cycle: true }])
  score.move_action(2, 0)
  expect score.waits == [Wait { from: 1, to: 2, least: 3, reaches_next_cycle: true }]
}

test "a pin goes with its card, and a new card has none" {
  (from, to) = (each(0..4), each(0..4))
  var score = score_of([:strike, :pat, :call, :splash], [])
  pat = copy score.actions[1]
  score.toggle_pin(1)
  score.move_action(from, to)
  score.add_action(:counter)
  expect score.actions.filter(action => score.is_pinned(action)) == [pat]

  is_pat_removed = score.actions[from] == pat
  score.remove_action(from)
  expect score.is_pinned(pat) != is_pat_removed
  expect score.pins.count(is_pinned => is_pinned) == if is_pat_removed { 0 } else { 1 }
}

test "an allowed order leaves the pinned cards in their places" {
  score = read_score("s1.p1f.c1_")
  expect score.reordered([2, 1, 0]) == read_score("c1.p1f.s1_")
  expect score.reordered([1, 0, 2]) is none and score.reordered([0, 1, 0]) is none
}

test "in an allowed order, each kind of wait keeps its meaning" {
  expect read_score("s1.p1_0-1-4-6.1-0-5n.0-0-7n").reordered([1, 0])
    == read_score("p1.s1_1-0-4-6n.0-1-5.1-1-7n")
  expect read_score("s1.p1_1-0-3").reordered([1, 0]) == read_score("p1.s1_0-1-3")

  skipping = read_score("s1.p1.c1_0-1-4n")
  expect skipping.reordered([0, 2, 1]) == read_score("s1.c1.p1_0-2-4n")
  expect skipping.reordered([1, 2, 0]) is none
}

fn with_kind(written: Str, position: Size, kind: Kind) -> Text {
  var score = read_score(written)
  score.change_kind(position, kind)
  notation.write(score)
}

test "a card of a new kind takes the lowest free number, and one of the same kind keeps its own" {
  expect with_kind("s1.p1.p3.w1_", 3, :pat) == "s1.p1.p3.p2_"
  expect with_kind("s1.p1.p3.w1_", 1, :call) == "s1.c1.p3.w1_"
  expect with_kind("s1.p1.p3.w1_", 2, :pat) == "s1.p1.p3.w1_"

  pats = List.filled_by(15, at => "p{at + 1}").join(".")
  expect with_kind("s1f.{pats}_0-15-3", 0, :pat) == "p16f.{pats}_0-15-3"
}

test "a change of kind gives the score that adding, drawing waits and removing would" (
  sketch: Sketch,
  pins: List<Bool>,
  place: Size,
  kind: Kind,
) {
  before = with_pins(sketch.score(max_actions: 15), pins)
  (at, last) = (place % before.actions.size, before.actions.size)
  var changed = copy before, by_hand = copy before
  changed.change_kind(at, kind)
  if before.actions[at].kind != kind {
    by_hand.add_action(kind)
    if before.pins[at] { by_hand.toggle_pin(last) }
    by_hand.remove_action(at)
    by_hand.move_action(last - 1, at)
    while not by_hand.waits.is_empty() { by_hand.remove_wait(0) }
    for wait in before.waits { by_hand.add_wait(wait) }
  }

  expect changed == by_hand
}
