// A performance is a run of cycles on one clock of ticks. The rhythm may change from one cycle to
// the next, and a change must be as safe as the rhythms on either side of it.
import ./actions { Action, spacing }
import ./desk { Desk }
import ./rhythm { Rhythm, is_in_mortar }
import ./roll { CardId }
import ./score { Wait }

// A swing begins before its blow lands, so each cycle is booked this many ticks early.
pub const lead_in = 5

pub data Cycle { rhythm: Rhythm, origin: Int }

pub fn Cycle.end(self) -> Int { @origin + @rhythm.timing.period }

// An action, the card that it's played for, and the tick that it lands on.
pub data Cue { action: Action, card: CardId, tick: Int }

pub fn Cycle.cue(self, at: Size) -> Cue {
  Cue {
    action: @rhythm.score.actions[at],
    card: @rhythm.cards[at],
    tick: @origin + @rhythm.timing.starts[at],
  }
}

fn Cycle.size(self) -> Size { @rhythm.score.actions.size }

spec fn leaves_room(earlier: Cycle, rhythm: Rhythm, origin: Int) -> Bool {
  every i, first in earlier.rhythm.score.actions {
    every j, second in rhythm.score.actions {
      earlier.origin + earlier.rhythm.timing.starts[i] + spacing(first.kind, second.kind)
        <= origin + rhythm.timing.starts[j]
    }
  }
}

// Each wait that reaches out of a cycle ends on the same card in the next, if that's still there
// under any name, and no sooner than the minimum that it began with.
spec fn keeps_minimums(earlier: Cycle, rhythm: Rhythm, origin: Int) -> Bool {
  every wait in earlier.rhythm.score.waits {
    every j, card in rhythm.cards {
      if wait.reaches_next_cycle and card == earlier.rhythm.cards[wait.to] {
        earlier.origin + earlier.rhythm.timing.starts[wait.from] + wait.least
          <= origin + rhythm.timing.starts[j]
      }
    }
  }
}

// By this tick the cycle has ended, and all its players are ready again.
spec fn is_over(cycle: Cycle, tick: Int) -> Bool {
  cycle.origin + cycle.rhythm.timing.period <= tick
    and every i, action in cycle.rhythm.score.actions {
      cycle.origin + cycle.rhythm.timing.starts[i] + action.kind.effort <= tick
    }
}

// The rules are about `history`, which has every cycle that was ever booked. Only proofs see that,
// and the page keeps just the latest few, in `cycles`.
pub type Performance {
  pub readonly cycles: List<Cycle> = [],
  history: ProofOnly<List<Cycle>> = proof_only([]),
  // The tick that the clock was last moved to, and the rhythm that was then to be played next.
  tick: Int = -lead_in,
  awaited: Rhythm = Rhythm.silent(),
}
  claim every j, later in @history {
    every earlier in @history[..j] { leaves_room(earlier, later.rhythm, later.origin) }
  }
  claim every j in 1..@history.size {
    keeps_minimums(@history[j - 1], @history[j].rhythm, @history[j].origin)
  }
  claim @cycles.size <= @history.size and @cycles == @history[@history.size - @cycles.size..]
  // What's been forgotten was over before the latest cycle began.
  claim every forgotten in @history[..@history.size - @cycles.size] {
    @cycles.last() is some(last) and is_over(forgotten, last.origin)
  }
  // Booking never falls behind the clock.
  claim not may_start(@history, @awaited, @tick + lead_in - 1)
  claim every method { keeps_time(old self, @history) }

pub fn Performance.new() -> Performance { Performance {} }

// The tick on which the latest cycle ends.
pub fn Performance.end(self) -> Int { @cycles.last()?.end() else 0 }

// The rhythm may be played next from this tick.
spec fn may_start(cycles: [Cycle], rhythm: Rhythm, origin: Int) -> Bool {
  origin >= end_of(cycles)
    and (every cycle in cycles { leaves_room(cycle, rhythm, origin) })
    and (cycles.last() is not some(last) or keeps_minimums(last, rhythm, origin))
}

spec fn end_of(cycles: [Cycle]) -> Int {
  last = cycles.last() else return 0
  last.origin + last.rhythm.timing.period
}

// The first tick on which a rhythm may be played next. A new rhythm may be held back, but the same
// rhythm never is, so its waits into the next cycle hold exactly.
pub fn Performance.next_origin(self, rhythm: Rhythm) -> Int {
  claim every tick: Int { may_start(@history, rhythm, tick) == (tick >= result) }
  claim if @cycles.last() is some(last) and last.rhythm == rhythm {
    result == last.origin + rhythm.timing.period
  }

  var origin = @end()
  if @cycles.last() is some(last) and last.rhythm != rhythm {
    origin = finish_waits(last, rhythm, origin)
    for cycle in @cycles { origin = make_room(cycle, rhythm, origin) }
  }

  origin
}

// Moves the clock to this tick, and books the desk's rhythm for every cycle whose lead-in has
// begun. A cycle that's held back isn't booked until its own lead-in, so it takes in the edits made
// meanwhile. Returns how many cycles were booked.
pub fn Performance.advance(edit self, desk: Desk, tick: Int) -> Size {
  require tick >= @tick
  claim @tick == tick and @awaited == desk.rhythm
  claim @history.size == old @history.size + result and result <= @cycles.size
  claim every cycle in @history[old @history.size..] {
    cycle.rhythm == desk.rhythm and old @tick + lead_in <= cycle.origin <= tick + lead_in
  }

  // Nothing that's due is left for later, and nothing that's still to be seen or heard is dropped.
  claim not may_start(@history, desk.rhythm, tick + lead_in)
  claim drops_only_the_past(old @cycles, @cycles[..@cycles.size - result], tick - lead_in)
  claim terminates

  if @next_origin(desk.rhythm) <= tick + lead_in { @forget(before: tick - lead_in) }

  kept = @cycles.size
  while @next_origin(desk.rhythm) <= tick + lead_in {
    invariant @tick == old @tick and @awaited == old @awaited
    invariant keeps_time(old self, @history)
    invariant every cycle in @history[old @history.size..] {
      cycle.rhythm == desk.rhythm and @tick + lead_in <= cycle.origin <= tick + lead_in
    }

    decreases tick + lead_in - end_of(@history)

    @book(desk.rhythm)
  }

  @tick = tick
  if @awaited != desk.rhythm { @awaited = desk.rhythm }
  @cycles.size - kept
}

// Adds a cycle on the first tick that it may start. Only an edit that ends a hold can find that
// tick too close or gone by, and then the cycle starts a lead-in after the edit.
pub fn Performance.book(edit self, rhythm: Rhythm) {
  claim @cycles.size == old @cycles.size + 1 and @cycles[..@cycles.size - 1] == old @cycles
  claim @history == old @history + [@cycles[@cycles.size - 1]]
  claim @tick == old @tick and @awaited == old @awaited
  claim @cycles[@cycles.size - 1].rhythm == rhythm
  claim @cycles[@cycles.size - 1].origin >= end_of(old @history)
  claim @cycles[@cycles.size - 1].origin == max(old @next_origin(rhythm), @tick + lead_in)
  claim if (old @cycles).last() is some(last) and last.rhythm == rhythm {
    @cycles[@cycles.size - 1].origin == last.origin + rhythm.timing.period
      or (old self).would_end_a_hold(rhythm)
  }

  cycle = Cycle { rhythm, origin: max(@next_origin(rhythm), @tick + lead_in) }
  @history = proof_only(@history + [cycle])
  @cycles.push(cycle)
}

// The team has been held back past the last cycle's end for the sake of another rhythm, so this one
// can only have come from an edit made during that hold.
spec fn Performance.would_end_a_hold(self, rhythm: Rhythm) -> Bool {
  rhythm != @awaited
    and @history.last() is some(last)
    and @awaited != last.rhythm
    and end_of(@history) < @tick + lead_in
    and not may_start(@history, @awaited, @tick + lead_in - 1)
}

// The cycle at this position of the history starts on the first tick that it may. If its rhythm is
// unchanged, that's exactly one period after the last began, so the maximums between them hold.
spec fn is_on_time(history: [Cycle], at: Int) -> Bool {
  cycle = history[at]
  may_start(history[..at], cycle.rhythm, cycle.origin)
    and not may_start(history[..at], cycle.rhythm, cycle.origin - 1)
    and if at > 0 and history[at - 1].rhythm == cycle.rhythm {
      cycle.origin == history[at - 1].origin + cycle.rhythm.timing.period
        and keeps_maximums(history[at - 1], cycle)
    }
}

spec fn keeps_maximums(earlier: Cycle, repeat: Cycle) -> Bool {
  starts = earlier.rhythm.timing.starts
  every wait in earlier.rhythm.score.waits {
    if wait.reaches_next_cycle and wait.most is some(most) {
      repeat.origin + starts[wait.to] - (earlier.origin + starts[wait.from]) <= most
    }
  }
}

// What was booked stays booked, and each new cycle is on time. The one exception is the first cycle
// after an edit that ends a hold, which may start a lead-in after that edit.
spec fn keeps_time(before: Performance, history: [Cycle]) -> Bool {
  first = before.history.size
  first <= history.size and history[..first] == before.history and every at in first..history.size {
    is_on_time(history, at)
      or (at == first
        and before.would_end_a_hold(history[at].rhythm)
        and history[at].origin == before.tick + lead_in)
  }
}

// The first tick from `earliest` on which a rhythm cuts short no wait that a cycle has begun.
fn finish_waits(earlier: Cycle, rhythm: Rhythm, earliest: Int) -> Int {
  claim result >= earliest and keeps_minimums(earlier, rhythm, result)
  claim result == earliest or not keeps_minimums(earlier, rhythm, result - 1)

  var origin = earliest
  for wait in earlier.rhythm.score.waits {
    at = earlier.card_ending(wait, rhythm) else continue
    origin = max(origin, earlier.cue(wait.from).tick + wait.least - rhythm.timing.starts[at])
  }

  origin
}

// The position in the next cycle's score of the card that one of this cycle's waits ends on. It's
// none if the wait stays within this cycle, or if its card is gone.
pub fn Cycle.card_ending(self, wait: Wait, next: Rhythm) -> Size? {
  if not wait.reaches_next_cycle { return none }
  next.cards.find(@rhythm.cards[wait.to])
}

// The first tick from `earliest` on which a rhythm can follow a cycle.
fn make_room(earlier: Cycle, rhythm: Rhythm, earliest: Int) -> Int {
  claim result >= earliest and leaves_room(earlier, rhythm, result)
  claim result == earliest or not leaves_room(earlier, rhythm, result - 1)

  var origin = earliest
  for i in 0..earlier.size() {
    cue = earlier.cue(i)
    for j, action in rhythm.score.actions {
      origin =
        max(origin, cue.tick + spacing(cue.action.kind, action.kind) - rhythm.timing.starts[j])
    }
  }

  origin
}

// Drops the cycles that can't matter from this tick on: nothing in them is still going on, a later
// one has taken over, and they can't be in the way of anything that's booked later.
fn Performance.forget(edit self, before: Int) {
  // The next cycle has to finish the waits that the latest one began.
  claim @cycles.last() == (old @cycles).last()
  claim @tick == old @tick and @awaited == old @awaited
  claim @history == old @history and drops_only_the_past(old @cycles, @cycles, before)
  claim every tick: Int { tick < before or @cycle_at(tick) == old @cycle_at(tick) }

  while @cycles.size > 1
      and @cycles[1].origin <= before
      and @cycles[0].is_over_by(min(before, @cycles[@cycles.size - 1].origin)) {
    @cycles.remove(0)
  }
}

// Some cycles have gone from the front. They're over by this tick, and the next has begun.
spec fn drops_only_the_past(all: [Cycle], kept: [Cycle], tick: Int) -> Bool {
  dropped = all.size - kept.size
  dropped >= 0
    and kept == all[dropped..]
    and (every cycle in all[..dropped] { is_over(cycle, tick) })
    and (dropped == 0 or (kept.first() is some(first) and first.origin <= tick))
}

fn Cycle.is_over_by(self, tick: Int) -> Bool {
  claim result == is_over(self, tick)

  @end() <= tick and @cues().all(cue => cue.tick + cue.action.kind.effort <= tick)
}

fn Cycle.cues(self) -> List<Cue> {
  claim every cue: Cue { result.has(cue) == has_cue(self, cue) }

  List.filled_by(@size(), at => @cue(at))
}

// The cue is one of a cycle that's been booked, whether or not that has been forgotten since.
pub spec fn Performance.has_booked(self, cue: Cue) -> Bool {
  any cycle in @history { has_cue(cycle, cue) }
}

spec fn has_cue(cycle: Cycle, cue: Cue) -> Bool {
  any i, action in cycle.rhythm.score.actions {
    cue.action == action
      and cue.card == cycle.rhythm.cards[i]
      and cue.tick == cycle.origin + cycle.rhythm.timing.starts[i]
  }
}

// Everything in the cycles that are kept, in order.
pub fn Performance.cues(self) -> List<Cue> {
  claim every cue in result { @has_booked(cue) }
  claim every cycle in @cycles {
    every cue: Cue {
      if has_cue(cycle, cue) { result.has(cue) }
    }
  }

  @cycles.flat_map(cycle => cycle.cues())
}

pub fn Performance.cycle_at(self, tick: Int) -> read Cycle? {
  @cycles.last_where(cycle => cycle.origin <= tick)
}

// On no tick of a performance are a hand and a mallet both in the mortar, however its rhythm
// changes, and whichever cycles have been forgotten.
pub proof fn no_hand_is_struck(performance: Performance, hand: Cue, mallet: Cue, tick: Int) {
  require performance.has_booked(hand) and hand.action.kind.tool == :hand
  require performance.has_booked(mallet) and mallet.action.kind.tool == :mallet
  claim not (is_in_mortar(hand.action, hand.tick, tick)
    and is_in_mortar(mallet.action, mallet.tick, tick))
}

// Whichever cycle a wait begins in, and whatever is played next, the card that it's for lands no
// sooner than its minimum, even if it has another kind by then.
pub proof fn no_wait_is_cut_short(
  performance: Performance,
  cycle: Size,
  wait: Wait,
  first: Cue,
  second: Cue,
) {
  require cycle + wait.laps() < performance.history.size

  spec began = performance.history[cycle]

  require began.rhythm.score.waits.has(wait)
  require has_cue(began, first) and first.card == began.rhythm.cards[wait.from]
  require has_cue(performance.history[cycle + wait.laps()], second)
    and second.card == began.rhythm.cards[wait.to]

  claim second.tick - first.tick >= wait.least
}
