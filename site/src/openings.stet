// An opening is the start of an order: the present positions of the cards that are to come first.
// Much of what a score asks for is known from that alone, so a search can often rule out every
// order that has some opening, without trying any of them.
import ./actions { spacing }
import ./chain { Bound, Timing, holds }
import ./orders
import ./rhythm { fits }
import ./score { Score, Ticks, Wait }
import ./solver { is_within }

// The cards that an allowed order could have next.
pub fn next_cards(score: Score, opening: [Size]) -> List<Size> {
  require opening.size < score.actions.size
  claim every card in result { card < score.actions.size }
  claim every other: Score {
    if score.allows(other) and score.leads_to(opening, other) {
      any card in result { score.leads_to(opening + [card], other) }
    }
  }

  cards = orders.present(score.actions.size).filter(card => may_come_next(score, opening, card))
  prove every other: Score {
    if score.allows(other) and score.leads_to(opening, other) {
      any card in cards { score.leads_to(opening + [card], other) }
    }
  } by {
    card = score.actions.find(other.actions[opening.size]) else 0
    comes_next(score, opening, other, card)
    prove cards.has(card)
  }

  cards
}

fn may_come_next(score: Score, opening: [Size], card: Size) -> Bool {
  place = opening.size
  not opening.has(card)
    and (card == place or not (score.pins[card] or score.pins[place]))
    and not score.waits.any(
      wait => wait.to == card and wait.skips_a_turn() and not opening.has(wait.from)
    )
}

proof fn comes_next(score: Score, opening: [Size], other: Score, card: Size) {
  require score.allows(other) and score.leads_to(opening, other)
  require opening.size < score.actions.size and card < score.actions.size
  require other.actions[opening.size] == score.actions[card]
  claim may_come_next(score, opening, card) and score.leads_to(opening + [card], other)
}

// The other cards follow as they are now. No order with this opening takes fewer drags, or comes
// before this one in a tie.
pub fn completed(opening: [Size], count: Size) -> List<Size> {
  claim every card in result { opening.has(card) or card < count }

  var order = opening.list()
  for card in 0..count {
    if not opening.has(card) { order.push(card) }
  }

  order
}

// This is false only if no allowed order with this opening has a cycle of up to `longest` ticks.
// For a whole order it's exact.
pub fn may_fit(score: Score, opening: [Size], longest: Int?) -> Bool {
  require every card in opening { card < score.actions.size }
  claim result or every other: Score {
    every timing: Timing {
      if score.allows(other) and score.leads_to(opening, other) and fits(other, timing) {
        not is_within(timing, longest)
      }
    }
  }

  bounds = sure_bounds(score, opening)
  prove every other: Score {
    every timing: Timing {
      if score.allows(other) and score.leads_to(opening, other) and fits(other, timing) {
        any by_card: Timing {
          by_card.period == timing.period and every bound in bounds { holds(bound, by_card) }
        }
      }
    }
  } by {
    sure_bounds_hold(score, opening, bounds, other, timing)
  }

  solver.fits_within(score.actions.size, bounds, longest)
}

// The places that a card may still go to.
data Span { first: Int, last: Int }

fn spans_of(score: Score, opening: [Size]) -> List<Span> {
  List.filled_by(score.actions.size, card => span_of(score, opening, card))
}

fn span_of(score: Score, opening: [Size], card: Size) -> Span {
  if opening.find(card) is some(place) { return Span { first: place, last: place } }
  if score.pins[card] { return Span { first: card, last: card } }
  Span { first: opening.size, last: score.pins.find_last(false) else card }
}

// Bounds between the cards, by their present positions, that hold however the opening goes on. If
// two cards could still go either way round, a bound between them is given the way that asks less.
fn sure_bounds(score: Score, opening: [Size]) -> List<Bound> {
  require every card in opening { card < score.actions.size }
  claim every bound in result { is_sure(bound, score, spans_of(score, opening)) }

  spans = spans_of(score, opening)
  var bounds = List<Bound>()
  for at, wait in score.waits {
    bounds.push(minimum(wait, at, spans))
    if wait.most is some(most) { bounds.push(maximum(wait, at, most, spans)) }
  }

  // The solver has least to do when it meets each card's nearest neighbors first.
  order = completed(opening, score.actions.size)
  for to in order {
    for from in reverse order { bounds.push(room(score, from, to, spans)) }
  }

  bounds
}

fn minimum(wait: Wait, at: Size, spans: [Span]) -> Bound {
  (from, to) = (wait.from, wait.to)
  laps = if wait.is_for_next_turn() { most_laps(spans[from], spans[to]) } else { wait.laps() }
  Bound { from, to, ticks: wait.least, laps, cause: :minimum(at) }
}

fn maximum(wait: Wait, at: Size, most: Ticks, spans: [Span]) -> Bound {
  (from, to) = (wait.from, wait.to)
  laps = if wait.is_for_next_turn() and from != to {
    fewest_laps(spans[from], spans[to])
  } else {
    wait.laps()
  }

  Bound { from: to, to: from, ticks: -most, laps: -laps, cause: :maximum(at) }
}

fn room(score: Score, from: Size, to: Size, spans: [Span]) -> Bound {
  ticks = spacing(score.actions[from].kind, score.actions[to].kind)
  Bound { from, to, ticks, laps: most_laps(spans[from], spans[to]), cause: :spacing }
}

// How many times the way from one card to another's next turn could cross the end of the cycle.
fn most_laps(from: Span, to: Span) -> Int {
  if from.last < to.first { 0 } else { 1 }
}

fn fewest_laps(from: Span, to: Span) -> Int {
  if to.last <= from.first { 1 } else { 0 }
}

spec fn is_sure(bound: Bound, score: Score, spans: [Span]) -> Bool {
  bound.from < score.actions.size
    and bound.to < score.actions.size
    and spans.size == score.actions.size
    and match bound.cause {
      :minimum(at) => at < score.waits.size and bound == minimum(score.waits[at], at, spans)
      :maximum(at) => at < score.waits.size
        and score.waits[at].most is some(most)
        and bound == maximum(score.waits[at], at, most, spans)
      :spacing => bound == room(score, bound.from, bound.to, spans)
    }
}

// Where the other score has this score's card.
spec fn place_in(other: Score, score: Score, card: Int) -> Int {
  other.actions.find(score.actions[card]) else 0
}

// Any timing of an allowed order keeps the bounds, once its starts are listed by present position.
proof fn sure_bounds_hold(
  score: Score,
  opening: [Size],
  bounds: [Bound],
  other: Score,
  timing: Timing,
) {
  require score.allows(other) and score.leads_to(opening, other) and fits(other, timing)
  require every bound in bounds { is_sure(bound, score, spans_of(score, opening)) }
  claim any by_card: Timing {
    by_card.period == timing.period and every bound in bounds { holds(bound, by_card) }
  }

  by_card = Timing {
    period: timing.period,
    starts: score.actions.map(action => timing.starts[other.actions.find(action) else 0]),
  }

  // Both of a bound's cards are within their spans, and the bound holds wherever they are in those.
  prove every bound in bounds { holds(bound, by_card) } by {
    stays_in_span(score, opening, other, bound.from)
    stays_in_span(score, opening, other, bound.to)
    sure_bound_holds(bound, score, spans_of(score, opening), other, timing)
  }
}

proof fn stays_in_span(score: Score, opening: [Size], other: Score, card: Size) {
  require score.allows(other) and score.leads_to(opening, other) and card < score.actions.size
  claim span_of(score, opening, card).first
    <= place_in(other, score, card)
    <= span_of(score, opening, card).last
}

proof fn sure_bound_holds(bound: Bound, score: Score, spans: [Span], other: Score, timing: Timing) {
  require score.allows(other) and fits(other, timing) and is_sure(bound, score, spans)

  spec from = place_in(other, score, bound.from)
  spec to = place_in(other, score, bound.to)

  require spans[bound.from].first <= from <= spans[bound.from].last
  require spans[bound.to].first <= to <= spans[bound.to].last

  claim timing.starts[from] + bound.ticks <= timing.starts[to] + bound.laps * timing.period
}
