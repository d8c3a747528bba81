// Puts a verdict's chains into words.
import ./actions { Kind }
import ./chain { Bound, Cause, laps_of, ticks_of }
import ./rhythm { Verdict }
import ./score { Score }

pub data Step { route: Text, reason: Text, amount: Text, reaches_next_cycle: Bool, cause: Cause }

// One chain, and the sum that it comes to.
pub data Passage { steps: List<Step>, conclusion: Text }

pub fn passages(score: Score, verdict: Verdict) -> List<Passage> {
  match verdict {
    :solved(_, limit) => if limit.is_empty() { [] } else { [passage(score, limit)] }
    :contradiction(floor, ceiling) => if floor.is_empty() {
      [passage(score, ceiling)]
    } else {
      [passage(score, floor), passage(score, ceiling)]
    }
  }
}

fn passage(score: Score, chain: [Bound]) -> Passage {
  ordered = in_reading_order(chain)
  Passage {
    steps: ordered.map(bound => step(score, bound)),
    conclusion: conclusion(score, ordered),
  }
}

// A loop can be read from any of its bounds. It's clearest to go forward from the leftmost action,
// and to leave the maximums for the end.
fn in_reading_order(chain: [Bound]) -> List<Bound> {
  best = List.filled_by(chain.size, i => i).min_by(i => {
    before = chain[(i + chain.size - 1) % chain.size]
    (chain[i].is_maximum(), not before.is_maximum(), chain[i].from)
  })

  first = best else return []
  chain[first..] + chain[..first]
}

// A maximum is told in the direction of its wait, though the chain runs through it backward.
fn step(score: Score, bound: Bound) -> Step {
  (from, to) = if bound.is_maximum() { (bound.to, bound.from) } else { (bound.from, bound.to) }
  Step {
    route: score.route(from, to),
    reason: match bound.cause {
      :minimum(_) => "Your minimum"
      :maximum(_) => "Your maximum"
      :spacing => why_spaced(score.actions[from].kind, score.actions[to].kind)
    },
    amount: if bound.is_maximum() { "≤ {-bound.ticks}" } else { "≥ {bound.ticks}" },
    reaches_next_cycle: bound.laps != 0,
    cause: bound.cause,
  }
}

fn why_spaced(earlier: Kind, later: Kind) -> Str {
  if earlier.player == later.player { return why_busy(earlier) }
  if earlier.tool == :nothing or later.tool == :nothing { return "The cards are in this order" }
  if earlier.tool == :hand { "The hand has to get out" } else { "The mallet has to get out" }
}

table why_busy(kind: Kind) -> Str {
  :strike or :counter => "The mallet has to go up again"
  :pat                => "The turner is still patting"
  :splash             => "The turner is still splashing"
  :call               => "The caller needs a breath"
}

fn conclusion(score: Score, chain: [Bound]) -> Text {
  (ticks, laps) = (ticks_of(chain), laps_of(chain))
  needed = chain.filter(bound => not bound.is_maximum()).map(bound => bound.ticks)
  allowed = chain.filter(bound => bound.is_maximum()).map(bound => -bound.ticks)
  if laps > 0 {
    "{sum(needed, allowed)}{spread(laps)}, so a cycle takes at least {ticks.ceil_div(laps)}."
  } else if laps < 0 and ticks <= laps {
    "{sum(allowed, needed)}{spread(-laps)}, so a cycle takes at most {ticks / laps}."
  } else if laps < 0 {
    "{sum(allowed, needed)}{spread(-laps)}, which leaves no time for a cycle."
  } else if allowed.is_empty() {
    "{score.actions[chain[0].from].name()} would have to land {sum(needed, [])} after itself."
  } else {
    "This needs at least {sum(needed, [])}, but allows at most {sum(allowed, [])}."
  }
}

// A sum with its working, as in "8 + 5 − 3 = 10 ticks".
fn sum(added: [Int], taken: [Int]) -> Text {
  total = (added.sum() - taken.sum()).with_noun("tick", "ticks").replace("-", "−")
  if added.size + taken.size == 1 { return total }
  "{added.map(n => "{n}").join(" + ")}{taken.map(n => " − {n}").join("")} = {total}"
}

fn spread(cycles: Int) -> Text {
  if cycles == 1 { "" } else { " over {cycles} cycles" }
}
