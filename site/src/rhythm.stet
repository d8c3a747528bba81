// Turns a score into its fastest safe rhythm, or into the chain of waits that makes it impossible.
import ./actions { Action, spacing }
import ./chain { Bound, Timing, breaks_a_bound, holds, is_clash, rules_out, sets_period }
import ./roll { CardId, Roll }
import ./score { Score, Wait }
import ./solver

// The ticks from a wait's first action to its second.
pub spec fn length(wait: Wait, timing: Timing) -> Int {
  next_cycle = if wait.reaches_next_cycle { timing.period } else { 0 }
  next_cycle + timing.starts[wait.to] - timing.starts[wait.from]
}

spec fn keeps_wait(wait: Wait, timing: Timing) -> Bool {
  length(wait, timing) >= wait.least
    and (wait.most is not some(most) or length(wait, timing) <= most)
}

// Action `to` has room after action `from`, on its next turn.
spec fn keeps_spacing(score: Score, timing: Timing, from: Int, to: Int) -> Bool {
  next_cycle = if to <= from { timing.period } else { 0 }
  next_cycle + timing.starts[to] - timing.starts[from]
    >= spacing(score.actions[from].kind, score.actions[to].kind)
}

// What it means for a timing to be right for a score.
pub spec fn fits(score: Score, timing: Timing) -> Bool {
  count = score.actions.size
  timing.period >= 1
    and timing.starts.size == count
    and (every wait in score.waits { keeps_wait(wait, timing) })
    and every from in 0..count {
      every to in 0..count { keeps_spacing(score, timing, from, to) }
    }
}

// Only this file can make a Rhythm, so anything that's played or drawn from one is safe. `cards`
// says which card each action is, so that it can be found in another rhythm, whatever its kind
// there.
pub type Rhythm {
  pub readonly score: Score,
  pub readonly timing: Timing,
  pub readonly cards: List<CardId>,
}
  claim fits(@score, @timing)
  claim every start in @timing.starts { start >= 0 }
  claim @cards.size == @score.actions.size and every later in 0..@cards.size {
    every earlier in 0..later { @cards[earlier] != @cards[later] }
  }

pub fn Rhythm.silent() -> Rhythm {
  Rhythm { score: Score(), timing: Timing { period: 1, starts: [] }, cards: [] }
}

// The same rhythm, played by the cards that have its names on this roll.
pub fn Rhythm.under(self, roll: Roll) -> Rhythm {
  claim result.score == @score and result.timing == @timing

  Rhythm { ..self, cards: roll.ids_of(@score.actions) }
}

// A contradiction is one chain, `ceiling`, that fits no cycle. Or else that chain needs a short
// cycle while `floor` needs a longer one.
pub type Verdict =
  | solved(rhythm: Rhythm, limit: List<Bound>)
  | contradiction(floor: List<Bound>, ceiling: List<Bound>)

// Every bound that the verdict rests on.
pub fn Verdict.chain(self) -> List<Bound> {
  claim every bound: Bound { result.has(bound) == @rests_on(bound) }

  match self {
    :solved(_, limit) => limit
    :contradiction(floor, ceiling) => floor + ceiling
  }
}

pub spec fn Verdict.rests_on(self, bound: Bound) -> Bool {
  match self {
    :solved(_, limit) => limit.has(bound)
    :contradiction(floor, ceiling) => floor.has(bound) or ceiling.has(bound)
  }
}

// Each bound in the verdict's chains is one of this score's waits, or one of the team's limits.
pub spec fn Verdict.is_about(self, score: Score) -> Bool {
  match self {
    :solved(_, limit) => every bound in limit { is_asked_for(score, bound) }
    :contradiction(floor, ceiling) => every bound in floor + ceiling { is_asked_for(score, bound) }
  }
}

pub fn solve(score: Score) -> Verdict {
  claim match result {
    :solved(rhythm, limit) => rhythm.score == score
      and every period in 1..rhythm.timing.period { rules_out(limit, bounds_of(score), period) }
    :contradiction(floor, ceiling) => every period: Int {
      period < 1
        or rules_out(floor, bounds_of(score), period)
        or rules_out(ceiling, bounds_of(score), period)
    }
  }

  claim match result {
    :solved(rhythm, limit) => sets_period(limit, bounds_of(score), rhythm.timing.period)
    :contradiction(floor, ceiling) => is_clash(floor, ceiling, bounds_of(score))
  }

  claim result.is_about(score)
  claim terminates
  claim never panics

  match solver.fastest(score.actions.size, bounds_of(score)) {
    :timed(timing, floor) =>
      :solved(Rhythm { score, timing, cards: Roll().ids_of(score.actions) }, floor)
    :stuck(floor, ceiling) => :contradiction(floor, ceiling)
  }
}

// The player's own waits come first, so that a chain is told in those where there's a tie.
pub fn bounds_of(score: Score) -> List<Bound> {
  claim every bound in result { is_asked_for(score, bound) }
  claim every at, wait in score.waits {
    result.has(minimum(wait, at))
      and (wait.most is not some(most) or result.has(maximum(wait, at, most)))
  }

  claim every from in 0..score.actions.size {
    every to in 0..score.actions.size { result.has(room(score, from, to)) }
  }

  var bounds = List<Bound>()
  for at, wait in score.waits {
    bounds.push(minimum(wait, at))
    if wait.most is some(most) { bounds.push(maximum(wait, at, most)) }
  }

  for from in 0..score.actions.size {
    for to in 0..score.actions.size { bounds.push(room(score, from, to)) }
  }

  bounds
}

fn minimum(wait: Wait, at: Size) -> Bound {
  Bound { from: wait.from, to: wait.to, ticks: wait.least, laps: wait.laps(), cause: :minimum(at) }
}

fn maximum(wait: Wait, at: Size, most: Int) -> Bound {
  Bound { from: wait.to, to: wait.from, ticks: -most, laps: -wait.laps(), cause: :maximum(at) }
}

fn room(score: Score, from: Size, to: Size) -> Bound {
  require from < score.actions.size and to < score.actions.size

  ticks = spacing(score.actions[from].kind, score.actions[to].kind)
  Bound { from, to, ticks, laps: if to <= from { 1 } else { 0 }, cause: :spacing }
}

// The bound says just what its cause does.
pub spec fn is_asked_for(score: Score, bound: Bound) -> Bool {
  bound.from < score.actions.size and bound.to < score.actions.size and match bound.cause {
    :minimum(at) => at < score.waits.size and bound == minimum(score.waits[at], at)
    :maximum(at) => at < score.waits.size
      and score.waits[at].most is some(most)
      and bound == maximum(score.waits[at], at, most)
    :spacing => bound == room(score, bound.from, bound.to)
  }
}

proof fn bounds_are_the_rules(score: Score, timing: Timing) {
  require timing.period >= 1 and timing.starts.size == score.actions.size
  claim fits(score, timing) == every bound in bounds_of(score) { holds(bound, timing) }
}

// The team could play this timing over and over. It's said from the team's side, about any two
// landings however far apart, and without `spacing`, so that a slip there can't hide.
pub spec fn is_playable(score: Score, timing: Timing) -> Bool {
  timing.period >= 1
    and timing.starts.size == score.actions.size
    and (every wait in score.waits { keeps_wait(wait, timing) })
    and every from in 0..score.actions.size {
      every to in 0..score.actions.size {
        every cycles: Size { may_follow(score, timing, from, to, cycles) }
      }
    }
}

// Take action `from`, and action `to` some cycles later. They land in the order of their cards, the
// mortar takes one thing at a time, and each player does one thing at a time.
spec fn may_follow(score: Score, timing: Timing, from: Int, to: Int, cycles: Int) -> Bool {
  if cycles == 0 and to <= from { return true }
  (earlier, later) = (score.actions[from].kind, score.actions[to].kind)
  gap = cycles * timing.period + timing.starts[to] - timing.starts[from]
  gap >= 0
    and (earlier.tool == :nothing or later.tool == :nothing or gap >= earlier.stay)
    and (earlier.player != later.player or gap >= earlier.effort)
}

// The solver is asked for all that the team needs, and for nothing more.
pub proof fn fits_if_playable(score: Score, timing: Timing) {
  claim fits(score, timing) == is_playable(score, timing)

  if is_playable(score, timing) {
    prove every from in 0..score.actions.size {
      every to in 0..score.actions.size {
        may_follow(score, timing, from, to, if to <= from { 1 } else { 0 })
          and keeps_spacing(score, timing, from, to)
      }
    }
  }
}

// If a score can be played at all, then the page finds a rhythm for it, and one that's no slower.
pub proof fn nothing_is_faster(score: Score, other: Timing) {
  require is_playable(score, other)
  claim solve(score) is :solved(rhythm, _) and rhythm.timing.period <= other.period

  bounds = bounds_of(score)
  fits_if_playable(score, other)
  bounds_are_the_rules(score, other)
  match solve(score) {
    :solved(rhythm, limit) => if other.period < rhythm.timing.period {
      breaks_a_bound(limit, bounds, other)
    }
    :contradiction(floor, ceiling) => if rules_out(floor, bounds, other.period) {
      breaks_a_bound(floor, bounds, other)
    } else {
      breaks_a_bound(ceiling, bounds, other)
    }
  }
}

// Whether an action that lands on one tick is still in the mortar on another.
pub spec fn is_in_mortar(action: Action, landing: Int, tick: Int) -> Bool {
  landing <= tick < landing + action.kind.stay
}

// On no tick are a hand and a mallet both in the mortar, whichever cycles they belong to.
pub proof fn no_hand_is_struck(
  rhythm: Rhythm,
  hand: Size,
  mallet: Size,
  cycles_apart: Int,
  tick: Int,
) {
  require hand < rhythm.score.actions.size and rhythm.score.actions[hand].kind.tool == :hand
  require mallet < rhythm.score.actions.size and rhythm.score.actions[mallet].kind.tool == :mallet

  spec blow = rhythm.timing.starts[mallet] + cycles_apart * rhythm.timing.period
  claim not (is_in_mortar(rhythm.score.actions[hand], rhythm.timing.starts[hand], tick)
    and is_in_mortar(rhythm.score.actions[mallet], blow, tick))

  // Each leaves room for the other's next turn, and turns in other cycles are further off still.
  prove keeps_spacing(rhythm.score, rhythm.timing, hand, mallet)
    and keeps_spacing(rhythm.score, rhythm.timing, mallet, hand)
}
