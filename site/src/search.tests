import ./actions { Kind }
import ./helpers { Sketch, read_score, with_pins }
import ./notation
import ./recipes { Recipe }
import ./score { Wait }

fn finished(score: Score) -> Search {
  var search = Search(score)
  while not search.is_finished() { search.step() }
  search
}

fn after_one_drag(score: Score) -> Int? {
  var search = Search(score)
  search.try_every_drag()
  search.shortest()
}

// What's offered, as in "s1.p1_ at 6 in 1".
fn offered(score: Score) -> Text? {
  best = try finished(score).best
  "{notation.write(best.score)} at {best.period} in {best.drags()}"
}

test "a contradiction is offered an order that works, if an allowed one does" {
  expect offered(read_score("s1.s2.p1_0-2-2-3")) == "s1.p1.s2_0-1-2-3 at 12 in 1"
  expect offered(read_score("s1.p1_1-0-3")) == "p1.s1_0-1-3 at 6 in 1"
  expect finished(read_score(each("s1.p1_0-1-7-6", "s1.p1_0-1-0-4n"))).shortest() is none
}

test "an order is found that no one drag leads toward" {
  score = read_score("s1.p1.k1.p2.s2.w1.k2.p3_2-1-4n.6-4-14n.7-5-9n.5-1-9n.3-5-6")
  expect after_one_drag(score) == 19
  expect (offered(score) else "").cut('_').0 == "s1.p1.k1.w1.s2.k2.p3.p2"
  expect (offered(score) else "").ends_with(" at 17 in 2")
}

test "each puzzle's goal is found" {
  puzzle = each(Recipe.take_turns, :let_it_soak, :quarrel)
  expect finished(puzzle.score()).shortest() == puzzle.goal
}

// The slow model tries every order, one by one. It's written from README.md's rule for an allowed
// order, and mustn't share the search's code for that.
fn every_order(count: Int) -> List<List<Size>> {
  if count == 0 { return [[]] }
  var all = List<List<Size>>()
  for shorter in every_order(count - 1) {
    for at in 0..count { all.push(shorter[..at] + [Size(count - 1)] + shorter[at..]) }
  }

  all
}

fn if_allowed(score: Score, order: [Size]) -> Score? {
  for at, card in order {
    if score.pins[card] and at != card { return none }
  }

  var waits = List<Wait>()
  for wait in score.waits {
    (from, to) = (try order.find(wait.from), try order.find(wait.to))
    skips = wait.reaches_next_cycle and wait.from < wait.to
    looks_back = not wait.reaches_next_cycle and wait.to <= wait.from
    if skips and to < from { return none }
    waits.push(Wait {
      ..wait,
      from,
      to,
      reaches_next_cycle: skips or (to <= from and not looks_back),
    })
  }

  Score.checked(order.map(card => score.actions[card]), waits, order.map(card => score.pins[card]))
}

fn model_period(score: Score) -> Int? {
  :solved(rhythm, _) = solve(score) else return none
  rhythm.timing.period
}

fn model_offer(score: Score) -> Offer? {
  own = model_period(score)
  faster = every_order(score.actions.size).filter_map(order => {
    other = try if_allowed(score, order)
    period = try model_period(other)
    if own is some(present) and period >= present { return none }
    Offer { score: other, period, order }
  })

  faster.min_by(offer => (offer.period, offer.drags(), offer.order[..]))
}

// A sketch has no wait that looks back within its cycle, so some are made to.
fn looking_back(score: Score, chosen: [Bool]) -> Score {
  var changed = copy score
  for at, wait in score.waits {
    if chosen.get(at) == true and wait.to < wait.from {
      changed.replace_wait(at, Wait { ..wait, reaches_next_cycle: false })
    }
  }

  changed
}

test "a finished search offers what trying every order does" (
  kinds: [Kind; 6],
  sketch: Sketch,
  pins: List<Bool>,
  look_back: List<Bool>,
) {
  set_time_limit(120s)
  drawn = sketch.with_kinds(kinds).score(max_actions: each(2..=6))
  score = with_pins(looking_back(drawn, look_back), pins)
  expect finished(score).best == model_offer(score)
}

test "a search of five loose cards among eleven pinned ones finds the best of every order" (
  kinds: [Kind; 16],
  sketch: Sketch,
  loose: [u8; 5],
) {
  set_time_limit(120s)
  drawn = sketch.with_kinds(kinds).score()
  places = List.filled_by(16, at => Size(at)).filter(at => loose.any(it => it % 16 == at))
  score = with_pins(drawn, List.filled_by(16, at => not places.has(at)))
  var periods = List<Int>()
  for shuffle in every_order(places.size) {
    order = List.filled_by(16, at => if places.find(at) is some(i) {
      places[shuffle[i]]
    } else {
      Size(at)
    })

    if if_allowed(score, order) is some(other) and model_period(other) is some(period) {
      periods.push(period)
    }
  }

  expect finished(score).shortest() == periods.min()
}

test "trying every drag does as well as any one allowed drag" (
  kinds: [Kind; 10],
  sketch: Sketch,
  pins: List<Bool>,
) {
  set_time_limit(120s)
  score = with_pins(sketch.with_kinds(kinds).score(), pins)
  shortest = after_one_drag(score)
  for from in 0..10 {
    for to in 0..10 {
      var moved = copy score
      lost_skips = moved.move_action(from, to)
      if not lost_skips.is_empty() { continue }
      if score.actions.any(
        it => score.is_pinned(it) and score.actions.find(it) != moved.actions.find(it)
      ) {
        continue
      }

      period = model_period(moved) else continue
      expect shortest is some(found) and found <= period
    }
  }
}

test "the drags that are counted do get there, by hand" (
  kinds: [Kind; 5],
  sketch: Sketch,
  look_back: List<Bool>,
) {
  set_time_limit(120s)
  score = looking_back(sketch.with_kinds(kinds).score(), look_back)
  best = finished(score).best else return
  var reached: List<Score> = [score]
  for _ in 0..best.drags() {
    expect not reached.has(best.score)
    for before in copy reached {
      for drag in 0..25 {
        var moved = copy before
        moved.move_action(drag / 5, drag % 5)
        if not reached.has(moved) { reached.push(moved) }
      }
    }
  }

  expect reached.has(best.score)
}
