// The search for the fastest allowed order of a score's cards. It goes a few steps at a time, so
// that it can be watched and stopped.
import ./chain { Timing }
import ./openings
import ./orders
import ./rhythm { fits, solve }
import ./score { Score }
import ./solver { longest_period }

// The score in another order, and the length of its cycle.
pub data Offer { score: Score, period: Int, order: List<Size> }

pub fn Offer.drags(self) -> Int { orders.fewest_drags(@order) }

// The length of a score's cycle, or none for a contradiction.
pub fn period_of(score: Score) -> Int? {
  if solve(score.without_pins()) is :solved(rhythm, _) { rhythm.timing.period } else { none }
}

pub type Search {
  pub readonly score: Score,
  pub readonly own_period: Int?,
  pub readonly best: Offer? = none,
  // The openings that are still to be looked into, with the next one last.
  pending: List<List<Size>> = [[]],
}

pub fn Search.new(score: Score) -> Search { Search { score, own_period: period_of(score) } }

pub table Conclusion | sentence: Str {
  none_is_faster     | "No allowed order is faster"
  none_works         | "No allowed order works"
  unfinished         | "A better one may exist"
}

// What may be said if the search ends here.
pub fn Search.conclusion(self) -> Conclusion {
  if not @is_finished() { return :unfinished }
  if @shortest() is none { :none_works } else { :none_is_faster }
}

pub fn Search.is_finished(self) -> Bool { @pending.is_empty() }

// The shortest cycle so far, counting the score's own.
pub fn Search.shortest(self) -> Int? {
  if @best is some(best) { best.period } else { @own_period }
}

// Looks into one opening, and either rules it out or splits it into longer ones.
pub fn Search.step(edit self) {
  opening = @pending.pop() else return
  if opening.size == @score.actions.size {
    @try_order(opening)
    return
  }

  // Where there's no choice, it's cheaper to go on and judge the longer opening.
  cards = openings.next_cards(@score, opening)
  if cards.size > 1 and not openings.may_fit(@score, opening, @longest_wanted(opening)) { return }
  for card in reverse cards { @pending.push(opening + [card]) }
}

pub fn Search.try_every_drag(edit self) {
  count = @score.actions.size
  for from in 0..count {
    for to in 0..count { @try_order(orders.dragged(orders.present(count), from, to)) }
  }
}

// Keeps an order if it's allowed, and is the best so far.
pub fn Search.try_order(edit self, order: [Size]) {
  require order.size == @score.actions.size

  longest = @longest_wanted(order)
  if not openings.may_fit(@score, order, longest) { return }
  score = @score.reordered(order) else return
  period = period_of(score) else return
  if period <= longest { @best = Offer { score, period, order } }
}

// The longest cycle with which an order that has this opening could be the new best. It has to be
// faster than the score's own, but may win a tie with another offer.
fn Search.longest_wanted(self, opening: [Size]) -> Int {
  shortest = @shortest() else return longest_period
  order = openings.completed(opening, @score.actions.size)
  may_win_a_tie =
    @best is some(best) and (orders.fewest_drags(order), order[..]) < (best.drags(), best.order[..])
  if may_win_a_tie { shortest } else { shortest - 1 }
}
