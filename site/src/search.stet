// The search for the fastest allowed order of a score's cards. It goes a few steps at a time, so
// that it can be watched and stopped.
import ./chain { Timing }
import ./desk { Desk }
import ./openings
import ./orders
import ./rhythm { fits, fits_if_playable, is_playable, nothing_is_faster, solve }
import ./score { Score }

// The score in another order, and the length of its cycle.
pub data Offer { score: Score, period: Int, order: List<Size> }

pub fn Offer.drags(self) -> Int { orders.fewest_drags(@order) }

// The length of a score's cycle, or none for a contradiction.
pub fn period_of(score: Score) -> Int? {
  claim every timing: Timing {
    if fits(score, timing) { result is some(period) and period <= timing.period }
  }

  verdict = solve(score.without_pins())
  prove every timing: Timing {
    if fits(score, timing) {
      verdict is :solved(found, _) and found.timing.period <= timing.period
    }
  } by {
    nothing_is_faster(score.without_pins(), timing)
  }

  if verdict is :solved(rhythm, _) { rhythm.timing.period } else { none }
}

pub type Search {
  pub readonly score: Score,
  pub readonly own_period: Int?,
  pub readonly best: Offer? = none,
  // The openings that are still to be looked into, with the next one last.
  pending: List<List<Size>> = [[]],
}
  claim @own_period == period_of(@score)
  claim if @best is some(best) { is_fair(best, @score, @own_period) }
  claim every opening in @pending { is_opening(opening, @score) }
  // The best never gets worse.
  claim every method {
    @score == old @score
      and if shortest_of(old @best, old @own_period) is some(before) {
        shortest_of(@best, @own_period) is some(after) and after <= before
      }
  }
  // No faster order is ever passed over.
  claim every other: Score {
    if @score.allows(other) and beats(other, shortest_of(@best, @own_period)) {
      any opening in @pending { @score.leads_to(opening, other) }
    }
  }

// The offer is an allowed order, has the cycle that it says, and is better than the score's own.
spec fn is_fair(offer: Offer, score: Score, own_period: Int?) -> Bool {
  score.allows(offer.score)
    and offer.order.size == score.actions.size
    and score.leads_to(offer.order, offer.score)
    and period_of(offer.score) == offer.period
    and (own_period is not some(own) or offer.period < own)
}

spec fn is_opening(opening: [Size], score: Score) -> Bool {
  opening.size <= score.actions.size and every card in opening { card < score.actions.size }
}

spec fn beats(score: Score, shortest: Int?) -> Bool {
  any timing: Timing {
    fits(score, timing) and (shortest is not some(ticks) or timing.period < ticks)
  }
}

fn shortest_of(best: Offer?, own_period: Int?) -> Int? {
  if best is some(offer) { offer.period } else { own_period }
}

pub fn Search.new(score: Score) -> Search { Search { score, own_period: period_of(score) } }

pub table Conclusion | sentence: Str {
  none_is_faster     | "No allowed order is faster"
  none_beats_offer   | "No allowed order is faster than that"
  none_works         | "No allowed order works"
  unfinished         | "A better one may exist"
}

// What may be said if the search ends here.
pub fn Search.conclusion(self) -> Conclusion {
  claim (result == :unfinished) == not @is_finished()
  claim (result == :none_beats_offer) == (@is_finished() and @best is not none)

  // These are said of any timing that the team could play, and not of what the solver would find.
  claim every other: Score {
    every timing: Timing {
      if @score.allows(other) and is_playable(other, timing) {
        result != :none_works
          and if result is :none_is_faster | :none_beats_offer {
            @shortest() is some(shortest) and shortest <= timing.period
          }
      }
    }
  } by {
    fits_if_playable(other, timing)
  }

  if not @is_finished() { return :unfinished }
  if @best is not none { return :none_beats_offer }
  if @own_period is none { :none_works } else { :none_is_faster }
}

pub fn Search.is_finished(self) -> Bool { @pending.is_empty() }

// The shortest cycle so far, counting the score's own.
pub fn Search.shortest(self) -> Int? { shortest_of(@best, @own_period) }

// Looks into one opening, and either rules it out or splits it into longer ones.
pub fn Search.step(edit self) {
  opening = copy @pending.last() else return
  if opening.size == @score.actions.size { @try_order(opening) }
  longer = @worth_trying_after(opening)
  _ = @pending.pop()
  @pending.append(longer)
}

// The openings that are one card longer, with the leftmost card's last, unless they can be ruled
// out.
fn Search.worth_trying_after(self, opening: [Size]) -> List<List<Size>> {
  proved require is_opening(opening, @score)
  claim every longer in result { is_opening(longer, @score) }
  claim every other: Score {
    if opening.size < @score.actions.size
        and @score.allows(other)
        and @score.leads_to(opening, other)
        and beats(other, @shortest()) {
      any longer in result { @score.leads_to(longer, other) }
    }
  }

  if opening.size == @score.actions.size { return [] }

  // Where there's no choice, it's cheaper to go on and judge the longer opening.
  cards = openings.next_cards(@score, opening)
  if cards.size > 1 and not openings.may_fit(@score, opening, @longest_wanted(opening)) {
    return []
  }

  cards.reversed().map(card => opening + [card])
}

pub fn Search.try_every_drag(edit self) {
  claim every from in 0..@score.actions.size {
    every to in 0..@score.actions.size { matches_drag(@score, from, to, @shortest()) }
  }

  count = @score.actions.size
  for from in 0..count {
    invariant @score == old @score
    invariant every done in 0..from {
      every to in 0..count { matches_drag(@score, done, to, @shortest()) }
    }

    for to in 0..count {
      invariant @score == old @score
      invariant every done in 0..from {
        every place in 0..count { matches_drag(@score, done, place, @shortest()) }
      }

      invariant every done in 0..to { matches_drag(@score, from, done, @shortest()) }

      order = orders.dragged(orders.present(count), from, to)
      prove every other: Score {
        if is_drag(@score, from, to, other) { @score.leads_to(order, other) }
      }

      @try_order(order)
    }
  }
}

// If the drag from one place to the other is allowed, it doesn't beat this cycle.
spec fn matches_drag(score: Score, from: Int, to: Int, shortest: Int?) -> Bool {
  every other: Score {
    if is_drag(score, from, to, other) { not beats(other, shortest) }
  }
}

spec fn is_drag(score: Score, from: Int, to: Int, other: Score) -> Bool {
  score.allows(other)
    and 0 <= from < score.actions.size
    and 0 <= to < score.actions.size
    and other.actions[to] == score.actions[from]
    and other.actions.without(to) == score.actions.without(from)
}

// Keeps an order if it's allowed, and is the best so far.
pub fn Search.try_order(edit self, order: [Size]) {
  require order.size == @score.actions.size
  claim @pending == old @pending
  claim every other: Score {
    if @score.allows(other) and @score.leads_to(order, other) { not beats(other, @shortest()) }
  }

  longest = @longest_wanted(order)
  if not openings.may_fit(@score, order, longest) { return }
  score = @score.reordered(order) else return
  period = period_of(score) else return
  if longest is not some(ticks) or period <= ticks { @best = Offer { score, period, order } }
}

// The longest cycle with which an order that has this opening could be the new best. It has to be
// faster than the score's own, but may win a tie with another offer. While no order works, there's
// no limit.
fn Search.longest_wanted(self, opening: [Size]) -> Int? {
  shortest = try @shortest()
  order = openings.completed(opening, @score.actions.size)
  may_win_a_tie =
    @best is some(best) and (orders.fewest_drags(order), order[..]) < (best.drags(), best.order[..])
  if may_win_a_tie { shortest } else { shortest - 1 }
}

// On a desk that has taken up an offer, the team plays exactly the cycle that was promised.
pub proof fn keeps_its_promise(search: Search, offer: Offer, desk: Desk) {
  require search.best == offer and desk.draft == offer.score
  claim desk.is_solved() and desk.rhythm.timing.period == offer.period
}
