// An opening is the start of an order: the present positions of the cards that are to come first.
// Much of what a score asks for is known from that alone, so a search can often rule out every
// order that has some opening, without trying any of them.
import ./actions { spacing }
import ./chain { Bound, Timing }
import ./rhythm { fits }
import ./score { Score, Wait }
import ./solver { longest_period }

// The cards that an allowed order could have next.
pub fn next_cards(score: Score, opening: [Size]) -> List<Size> {
  require opening.size < score.actions.size
  claim every other: Score {
    if score.allows(other) and score.leads_to(opening, other) {
      any card in result { score.leads_to(opening + [card], other) }
    }
  }

  place = opening.size
  var cards = List<Size>()
  for card in 0..score.actions.size {
    if opening.has(card) or (card != place and (score.pins[card] or score.pins[place])) { continue }
    if score.waits.any(
      wait => wait.to == card and wait.skips_a_turn() and not opening.has(wait.from)
    ) {
      continue
    }

    cards.push(card)
  }

  cards
}

// The other cards follow as they are now. No order with this opening takes fewer drags, or comes
// before this one in a tie.
pub fn completed(opening: [Size], count: Size) -> List<Size> {
  claim every card in result { opening.has(card) or card < count }

  var order = opening.list()
  for card in 0..count {
    if not opening.has(card) { order.push(card) }
  }

  order
}

// This is false only if no allowed order with this opening has a cycle of up to `longest` ticks.
// For a whole order it's exact.
pub fn may_fit(score: Score, opening: [Size], longest: Int) -> Bool {
  require longest <= longest_period
  require every card in opening { card < score.actions.size }
  claim result or every other: Score {
    every timing: Timing {
      if score.allows(other) and score.leads_to(opening, other) and fits(other, timing) {
        timing.period > longest
      }
    }
  }

  solver.fits_within(score.actions.size, sure_bounds(score, opening), longest)
}

// The places that a card may still go to.
data Span { first: Int, last: Int }

fn span_of(score: Score, opening: [Size], card: Size) -> Span {
  if opening.find(card) is some(place) { return Span { first: place, last: place } }
  if score.pins[card] { return Span { first: card, last: card } }
  Span { first: opening.size, last: score.pins.find_last(false) else card }
}

// Bounds between the cards, by their present positions, that hold however the opening goes on. If
// two cards could still go either way round, a bound between them is given the way that asks less.
fn sure_bounds(score: Score, opening: [Size]) -> List<Bound> {
  spans = List.filled_by(score.actions.size, card => span_of(score, opening, card))
  var bounds = List<Bound>()
  for at, wait in score.waits {
    (from, to) = (wait.from, wait.to)
    laps = if wait.is_for_next_turn() { most_laps(spans[from], spans[to]) } else { wait.laps() }
    bounds.push(Bound { from, to, ticks: wait.least, laps, cause: :minimum(at) })
    if wait.most is some(most) {
      fewest = if wait.is_for_next_turn() and from != to {
        fewest_laps(spans[from], spans[to])
      } else {
        wait.laps()
      }

      bounds.push(Bound { from: to, to: from, ticks: -most, laps: -fewest, cause: :maximum(at) })
    }
  }

  // The solver has least to do when it meets each card's nearest neighbors first.
  order = completed(opening, score.actions.size)
  for to in order {
    for from in reverse order {
      ticks = spacing(score.actions[from].kind, score.actions[to].kind)
      bounds.push(Bound {
        from,
        to,
        ticks,
        laps: most_laps(spans[from], spans[to]),
        cause: :spacing,
      })
    }
  }

  bounds
}

// How many times the way from one card to another's next turn could cross the end of the cycle.
fn most_laps(from: Span, to: Span) -> Int {
  if from.last < to.first { 0 } else { 1 }
}

fn fewest_laps(from: Span, to: Span) -> Int {
  if to.last <= from.first { 1 } else { 0 }
}
