// Every rule of a score comes down to bounds of one form: this lands at least so long after that.
// A chain of bounds that comes back to where it began says something about the period, which is
// the length of a cycle. That's how the page explains both a speed limit and a contradiction.
import ./score { longest_wait }

// Where a bound came from. A wait is given by its position in the score.
pub type Cause = minimum(wait: Size) | maximum(wait: Size) | spacing

// No bound is longer than a wait can be, or crosses the end of the cycle twice.
pub type Length = Int where -longest_wait <= it <= longest_wait
pub type Laps = Int where -1 <= it <= 1

// Action `to`, taken `laps` cycles later, lands at least `ticks` after action `from`. A maximum
// wait is a bound that runs backward, so its ticks and laps are negative.
pub data Bound { from: Size, to: Size, ticks: Length, laps: Laps, cause: Cause }

// The position of the player's wait that the bound came from, if it came from one.
pub fn Bound.wait(self) -> Size? {
  match @cause {
    :minimum(position) | :maximum(position) => position
    :spacing => none
  }
}

pub fn Bound.is_maximum(self) -> Bool { @cause is :maximum(_) }

// In cycle number n, action i lands on tick `n * period + starts[i]`.
pub data Timing { period: Int, starts: List<Int> }

// How far into a cycle the bound's second action has to be, if its first is at the start.
pub fn Bound.push(self, period: Int) -> Int { @ticks - @laps * period }

pub spec fn holds(bound: Bound, timing: Timing) -> Bool {
  bound.from < timing.starts.size
    and bound.to < timing.starts.size
    and timing.starts[bound.from] + bound.ticks
      <= timing.starts[bound.to] + bound.laps * timing.period
}

pub fn ticks_of(chain: [Bound]) -> Int { chain.sum(bound => bound.ticks) }

pub fn laps_of(chain: [Bound]) -> Int { chain.sum(bound => bound.laps) }

// By how many ticks a chain is longer than the cycles that it has to fit in.
pub spec fn excess(chain: [Bound], period: Int) -> Int {
  chain.sum(bound => bound.ticks) - chain.sum(bound => bound.laps) * period
}

// Each bound is one of `bounds`, and begins where the one before it ended.
pub spec fn is_path(chain: [Bound], bounds: [Bound]) -> Bool {
  (every bound in chain { bounds.has(bound) })
    and every i in 1..chain.size { chain[i - 1].to == chain[i].from }
}

pub spec fn is_loop(chain: [Bound], bounds: [Bound]) -> Bool {
  chain.size > 0 and is_path(chain, bounds) and chain[chain.size - 1].to == chain[0].from
}

// The chain is a loop that doesn't fit in cycles of this length.
pub spec fn rules_out(chain: [Bound], bounds: [Bound], period: Int) -> Bool {
  is_loop(chain, bounds) and excess(chain, period) > 0
}

// The chain is a loop that just fits in cycles of this length. A cycle of one tick needs no chain.
pub spec fn sets_period(chain: [Bound], bounds: [Bound], period: Int) -> Bool {
  if chain.is_empty() { return period == 1 }
  rules_out(chain, bounds, period - 1) and excess(chain, period) <= 0
}

// The `ceiling` is a loop that no longer cycle would help. If there's a `floor`, that's a loop that
// needs a long cycle.
pub spec fn is_clash(floor: [Bound], ceiling: [Bound], bounds: [Bound]) -> Bool {
  is_loop(ceiling, bounds)
    and ceiling.sum(bound => bound.laps) <= 0
    and (floor.is_empty() or (is_loop(floor, bounds) and floor.sum(bound => bound.laps) > 0))
}

// A chain is real evidence: wherever the actions are put, it breaks one of the chain's own bounds.
pub proof fn breaks_a_bound(chain: [Bound], bounds: [Bound], timing: Timing) {
  require rules_out(chain, bounds, timing.period)
  claim not every bound in chain { holds(bound, timing) }

  if every bound in chain { holds(bound, timing) } { path_holds(chain, bounds, timing) }
}

proof fn path_holds(chain: [Bound], bounds: [Bound], timing: Timing) {
  require chain.size > 0 and is_path(chain, bounds)
  require every bound in chain { holds(bound, timing) }
  claim timing.starts[chain[0].from] + excess(chain, timing.period)
    <= timing.starts[chain[chain.size - 1].to]

  if chain.size > 1 { path_holds(chain[..chain.size - 1], bounds, timing) }
}
