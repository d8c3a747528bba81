// A large score has too many orders to go through, so its search is also fed by walks from order to
// order. A walk only proposes, and nothing that's promised rests on it.
import random { Rng }
import ./openings
import ./orders
import ./score { Score }
import ./search { Search, period_of }

const moves_per_walk = 300
const most_blind_moves = 3

// A walk makes a few blind moves from the best order so far, and then takes none that's slower.
// Those that are just as fast let it cross the wide flats where several chains tie.
pub fn walk(edit search: Search, seed: Int) {
  score = copy search.score
  var rng = random.new(seed), period = search.shortest()
  var order = if search.best is some(best) {
    copy best.order
  } else {
    orders.present(score.actions.size)
  }

  blind_moves = rng.between(0, most_blind_moves)
  for move in 0..moves_per_walk {
    next = neighbor(score, order, edit rng)
    to_match = if move < blind_moves { none } else { period }
    if to_match is not none and not openings.may_fit(score, next, to_match) { continue }
    reordered = score.reordered(next) else continue
    order = next
    search.try_order(order)

    // Solving is slow, so it's left out where the cycle is known to be the same.
    shorter = to_match.map(ticks => ticks - 1)
    period = if openings.may_fit(score, order, shorter) { period_of(reordered) } else { to_match }
  }
}

// Swaps two of the unpinned cards, or drags one among the others.
fn neighbor(score: Score, order: [Size], edit rng: Rng) -> List<Size> {
  places = orders.present(order.size).filter(place => not score.pins[place])
  (from, to) = (rng.below(places.size), rng.below(places.size))
  var next = order.list()
  if rng.chance(0.5) {
    next.swap(places[from], places[to])
  } else {
    for at, source in orders.dragged(places, from, to) { next[places[at]] = order[source] }
  }

  next
}
