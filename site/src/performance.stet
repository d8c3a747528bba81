// A performance is a run of cycles on one clock of ticks. The rhythm may change from one cycle to
// the next, and a change must be as safe as the rhythms on either side of it.
import ./actions { Action, spacing }
import ./rhythm { Rhythm, is_in_mortar }
import ./score { Wait }

pub data Cycle { rhythm: Rhythm, origin: Int }

pub fn Cycle.end(self) -> Int { @origin + @rhythm.timing.period }

// An action, and the tick that it lands on.
pub data Cue { action: Action, tick: Int }

pub fn Cycle.cue(self, at: Size) -> Cue {
  Cue { action: @rhythm.score.actions[at], tick: @origin + @rhythm.timing.starts[at] }
}

fn Cycle.size(self) -> Size { @rhythm.score.actions.size }

spec fn leaves_room(earlier: Cycle, rhythm: Rhythm, origin: Int) -> Bool {
  every i, first in earlier.rhythm.score.actions {
    every j, second in rhythm.score.actions {
      earlier.origin + earlier.rhythm.timing.starts[i] + spacing(first.kind, second.kind)
        <= origin + rhythm.timing.starts[j]
    }
  }
}

// Each wait that reaches out of a cycle ends on the card of the same name in the next, if there is
// one, and no sooner than the minimum that it began with.
spec fn keeps_minimums(earlier: Cycle, rhythm: Rhythm, origin: Int) -> Bool {
  every wait in earlier.rhythm.score.waits {
    every j, action in rhythm.score.actions {
      if wait.reaches_next_cycle and action == earlier.rhythm.score.actions[wait.to] {
        earlier.origin + earlier.rhythm.timing.starts[wait.from] + wait.least
          <= origin + rhythm.timing.starts[j]
      }
    }
  }
}

// By this tick the cycle has ended, and all its players are ready again.
spec fn is_over(cycle: Cycle, tick: Int) -> Bool {
  cycle.origin + cycle.rhythm.timing.period <= tick
    and every i, action in cycle.rhythm.score.actions {
      cycle.origin + cycle.rhythm.timing.starts[i] + action.kind.effort <= tick
    }
}

// The rules are about `history`, which has every cycle that was ever booked. Only proofs see that,
// and the page keeps just the latest few, in `cycles`.
pub type Performance {
  pub readonly cycles: List<Cycle> = [],
  history: ProofOnly<List<Cycle>> = proof_only([]),
}
  claim every j, later in @history {
    every earlier in @history[..j] { leaves_room(earlier, later.rhythm, later.origin) }
  }
  claim every j in 1..@history.size {
    keeps_minimums(@history[j - 1], @history[j].rhythm, @history[j].origin)
  }
  claim @cycles.size <= @history.size and @cycles == @history[@history.size - @cycles.size..]
  // What's been forgotten was over before the latest cycle began.
  claim every forgotten in @history[..@history.size - @cycles.size] {
    @cycles.last() is some(last) and is_over(forgotten, last.origin)
  }

pub fn Performance.new() -> Performance { Performance {} }

// The tick on which the latest cycle ends.
pub fn Performance.end(self) -> Int { @cycles.last()?.end() else 0 }

// The rhythm may be played next from this tick.
spec fn may_start(cycles: [Cycle], rhythm: Rhythm, origin: Int) -> Bool {
  (every cycle in cycles { leaves_room(cycle, rhythm, origin) }) and match cycles.last() {
    some(last) => origin >= last.end() and keeps_minimums(last, rhythm, origin)
    none => origin >= 0
  }
}

// The first tick on which a rhythm may be played next. A new rhythm may be held back, but the same
// rhythm never is, so its waits into the next cycle hold exactly.
pub fn Performance.next_origin(self, rhythm: Rhythm) -> Int {
  claim every tick: Int { may_start(@history, rhythm, tick) == (tick >= result) }
  claim if @cycles.last() is some(last) and last.rhythm == rhythm {
    result == last.origin + rhythm.timing.period
  }

  var origin = @end()
  if @cycles.last() is some(last) and last.rhythm != rhythm {
    origin = finish_waits(last, rhythm, origin)
    for cycle in @cycles { origin = make_room(cycle, rhythm, origin) }
  }

  origin
}

// Adds a cycle on the first tick that it may start, and that isn't already too late for the team.
pub fn Performance.book(edit self, rhythm: Rhythm, not_before: Int = 0) {
  claim @cycles.size == old @cycles.size + 1 and @cycles[..@cycles.size - 1] == old @cycles
  claim @history == old @history + [@cycles[@cycles.size - 1]]
  claim @cycles[@cycles.size - 1].rhythm == rhythm
  claim @cycles[@cycles.size - 1].origin >= old @end()
  claim @cycles[@cycles.size - 1].origin == max(old @next_origin(rhythm), not_before)

  cycle = Cycle { rhythm, origin: max(@next_origin(rhythm), not_before) }
  @history = proof_only(@history + [cycle])
  @cycles.push(cycle)
}

// The first tick from `earliest` on which a rhythm cuts short no wait that a cycle has begun.
fn finish_waits(earlier: Cycle, rhythm: Rhythm, earliest: Int) -> Int {
  claim result >= earliest and keeps_minimums(earlier, rhythm, result)
  claim result == earliest or not keeps_minimums(earlier, rhythm, result - 1)

  var origin = earliest
  for wait in earlier.rhythm.score.waits {
    at = earlier.card_ending(wait, rhythm) else continue
    origin = max(origin, earlier.cue(wait.from).tick + wait.least - rhythm.timing.starts[at])
  }

  origin
}

// The position in the next cycle's score of the card that one of this cycle's waits ends on. It's
// none if the wait stays within this cycle, or if its card is gone.
pub fn Cycle.card_ending(self, wait: Wait, next: Rhythm) -> Size? {
  if not wait.reaches_next_cycle { return none }
  next.score.actions.find(@rhythm.score.actions[wait.to])
}

// The first tick from `earliest` on which a rhythm can follow a cycle.
fn make_room(earlier: Cycle, rhythm: Rhythm, earliest: Int) -> Int {
  claim result >= earliest and leaves_room(earlier, rhythm, result)
  claim result == earliest or not leaves_room(earlier, rhythm, result - 1)

  var origin = earliest
  for i in 0..earlier.size() {
    cue = earlier.cue(i)
    for j, action in rhythm.score.actions {
      origin =
        max(origin, cue.tick + spacing(cue.action.kind, action.kind) - rhythm.timing.starts[j])
    }
  }

  origin
}

// Drops the cycles that can't matter from this tick on: nothing in them is still going on, a later
// one has taken over, and they can't be in the way of anything that's booked later.
pub fn Performance.forget(edit self, before: Int) {
  // The next cycle has to finish the waits that the latest one began.
  claim @cycles.last() == (old @cycles).last()
  claim @history == old @history and drops_only_the_past(old @cycles, @cycles, before)
  claim every tick: Int { tick < before or @cycle_at(tick) == old @cycle_at(tick) }

  while @cycles.size > 1
      and @cycles[1].origin <= before
      and @cycles[0].is_over_by(min(before, @cycles[@cycles.size - 1].origin)) {
    @cycles.remove(0)
  }
}

// Some cycles have gone from the front. They're over by this tick, and the next has begun.
spec fn drops_only_the_past(all: [Cycle], kept: [Cycle], tick: Int) -> Bool {
  dropped = all.size - kept.size
  dropped >= 0
    and kept == all[dropped..]
    and (every cycle in all[..dropped] { is_over(cycle, tick) })
    and (dropped == 0 or (kept.first() is some(first) and first.origin <= tick))
}

fn Cycle.is_over_by(self, tick: Int) -> Bool {
  claim result == is_over(self, tick)

  @end() <= tick and @cues().all(cue => cue.tick + cue.action.kind.effort <= tick)
}

fn Cycle.cues(self) -> List<Cue> {
  claim every cue: Cue { result.has(cue) == has_cue(self, cue) }

  List.filled_by(@size(), at => @cue(at))
}

// The cue is one of a cycle that's been booked, whether or not that has been forgotten since.
pub spec fn Performance.has_booked(self, cue: Cue) -> Bool {
  any cycle in @history { has_cue(cycle, cue) }
}

spec fn has_cue(cycle: Cycle, cue: Cue) -> Bool {
  any i, action in cycle.rhythm.score.actions {
    cue.action == action and cue.tick == cycle.origin + cycle.rhythm.timing.starts[i]
  }
}

// Everything in the cycles that are kept, in order.
pub fn Performance.cues(self) -> List<Cue> {
  claim every cue in result { @has_booked(cue) }
  claim every cycle in @cycles {
    every cue: Cue {
      if has_cue(cycle, cue) { result.has(cue) }
    }
  }

  @cycles.flat_map(cycle => cycle.cues())
}

pub fn Performance.cycle_at(self, tick: Int) -> read Cycle? {
  @cycles.last_where(cycle => cycle.origin <= tick)
}

// On no tick of a performance are a hand and a mallet both in the mortar, however its rhythm
// changes, and whichever cycles have been forgotten.
pub proof fn no_hand_is_struck(performance: Performance, hand: Cue, mallet: Cue, tick: Int) {
  require performance.has_booked(hand) and hand.action.kind.tool == :hand
  require performance.has_booked(mallet) and mallet.action.kind.tool == :mallet
  claim not (is_in_mortar(hand.action, hand.tick, tick)
    and is_in_mortar(mallet.action, mallet.tick, tick))
}

// Whichever cycle a wait begins in, and whatever is played next, the card that it's for lands no
// sooner than its minimum.
pub proof fn no_wait_is_cut_short(
  performance: Performance,
  cycle: Size,
  wait: Wait,
  first: Cue,
  second: Cue,
) {
  require cycle + wait.laps() < performance.history.size

  spec began = performance.history[cycle]

  require began.rhythm.score.waits.has(wait)
  require has_cue(began, first) and first.action == began.rhythm.score.actions[wait.from]
  require has_cue(performance.history[cycle + wait.laps()], second)
    and second.action == began.rhythm.score.actions[wait.to]

  claim second.tick - first.tick >= wait.least
}
