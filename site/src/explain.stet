// Puts a verdict's chains into words.
import ./actions { Kind }
import ./chain { Bound, Cause, laps_of, ticks_of }
import ./desk { Desk }
import ./rhythm { is_asked_for }
import ./score { Score, Wait }

pub data Step { route: Text, reason: Text, amount: Text, reaches_next_cycle: Bool, cause: Cause }

// One chain, and the sum that it comes to.
pub data Passage { steps: List<Step>, conclusion: Text }

// There's a passage for each chain that the solver found for the draft, and no other.
pub fn passages(desk: Desk) -> List<Passage> {
  spec chains = match desk.verdict {
    :solved(_, limit) => if limit.is_empty() { [] } else { [limit] }
    :contradiction(floor, ceiling) => if floor.is_empty() { [ceiling] } else { [floor, ceiling] }
  }

  claim result.size == chains.size
  claim every i, chain in chains { lists(result[i].steps, chain, desk.draft) }

  score = desk.draft
  match desk.verdict {
    :solved(_, limit) => if limit.is_empty() { [] } else { [passage(score, limit)] }
    :contradiction(floor, ceiling) => if floor.is_empty() {
      [passage(score, ceiling)]
    } else {
      [passage(score, floor), passage(score, ceiling)]
    }
  }
}

// The steps go once round the chain, in order, from one of its bounds.
spec fn lists(steps: [Step], chain: [Bound], score: Score) -> Bool {
  steps.size == chain.size and any first in 0..=chain.size {
    every i, bound in chain[first..] + chain[..first] { tells(steps[i], bound, score) }
  }
}

// A step for one of the player's waits has that wait's own cards and number.
spec fn tells(step: Step, bound: Bound, score: Score) -> Bool {
  step.cause == bound.cause and match bound.cause {
    :minimum(at) => score.waits.get(at) is some(wait)
      and names(step, wait, score)
      and step.reason == "Your minimum"
      and step.amount == "≥ {wait.least}"
    :maximum(at) => score.waits.get(at) is some(wait)
      and wait.most is some(most)
      and names(step, wait, score)
      and step.reason == "Your maximum"
      and step.amount == "≤ {most}"
    :spacing => step.route == score.route(bound.from, bound.to)
      and step.reaches_next_cycle == (bound.to <= bound.from)
      and step.amount == "≥ {bound.ticks}"
  }
}

spec fn names(step: Step, wait: Wait, score: Score) -> Bool {
  step.route == score.route(wait.from, wait.to)
    and step.reaches_next_cycle == wait.reaches_next_cycle
}

fn passage(score: Score, chain: [Bound]) -> Passage {
  proved require every bound in chain { is_asked_for(score, bound) }
  claim lists(result.steps, chain, score)

  ordered = in_reading_order(chain)
  Passage {
    steps: ordered.map(bound => step(score, bound)),
    conclusion: conclusion(score, ordered),
  }
}

// A loop can be read from any of its bounds. It's clearest to go forward from the leftmost action,
// and to leave the maximums for the end.
fn in_reading_order(chain: [Bound]) -> List<Bound> {
  claim any first in 0..=chain.size { result == chain[first..] + chain[..first] }

  best = List.filled_by(chain.size, i => i).min_by(i => {
    before = chain[(i + chain.size - 1) % chain.size]
    (chain[i].is_maximum(), not before.is_maximum(), chain[i].from)
  })

  first = best else return []
  chain[first..] + chain[..first]
}

// A maximum is told in the direction of its wait, though the chain runs through it backward.
fn step(score: Score, bound: Bound) -> Step {
  proved require is_asked_for(score, bound)
  claim tells(result, bound, score)

  (from, to) = if bound.is_maximum() { (bound.to, bound.from) } else { (bound.from, bound.to) }
  Step {
    route: score.route(from, to),
    reason: match bound.cause {
      :minimum(_) => "Your minimum"
      :maximum(_) => "Your maximum"
      :spacing => why_spaced(score.actions[from].kind, score.actions[to].kind)
    },
    amount: if bound.is_maximum() { "≤ {-bound.ticks}" } else { "≥ {bound.ticks}" },
    reaches_next_cycle: bound.laps != 0,
    cause: bound.cause,
  }
}

fn why_spaced(earlier: Kind, later: Kind) -> Str {
  if earlier.player == later.player { return why_busy(earlier) }
  if earlier.tool == :nothing or later.tool == :nothing { return "The cards are in this order" }
  if earlier.tool == :hand { "The hand has to get out" } else { "The mallet has to get out" }
}

table why_busy(kind: Kind) -> Str {
  :strike or :counter => "The mallet has to go up again"
  :pat                => "The turner is still patting"
  :splash             => "The turner is still splashing"
  :call               => "The caller needs a breath"
}

fn conclusion(score: Score, chain: [Bound]) -> Text {
  if chain is [only] and only.laps != 0 { return lone_conclusion(only) }

  (ticks, laps) = (ticks_of(chain), laps_of(chain))
  needed = chain.filter(bound => not bound.is_maximum()).map(bound => bound.ticks)
  allowed = chain.filter(bound => bound.is_maximum()).map(bound => -bound.ticks)
  if laps > 0 {
    "{sum(needed, allowed)}{spread(laps)}, so a cycle takes at least {ticks.ceil_div(laps)}."
  } else if laps < 0 and ticks <= laps {
    "{sum(allowed, needed)}{spread(-laps)}, so a cycle takes at most {ticks / laps}."
  } else if laps < 0 {
    "{sum(allowed, needed)}{spread(-laps)}, which leaves no time for a cycle."
  } else if allowed.is_empty() {
    "{score.actions[chain[0].from].name()} would have to land {sum(needed, [])} after itself."
  } else {
    "This needs at least {sum(needed, [])}, but allows at most {sum(allowed, [])}."
  }
}

// One step that goes right round the cycle has nothing to add up.
fn lone_conclusion(only: Bound) -> Text {
  ticks = only.ticks.abs().with_noun("tick", "ticks")
  if only.laps > 0 {
    "A cycle takes at least {ticks}."
  } else if only.ticks < 0 {
    "A cycle takes at most {ticks}."
  } else {
    "A maximum of {ticks} leaves no time for a cycle."
  }
}

// A sum with its working, as in "8 + 5 − 3 = 10 ticks".
fn sum(added: [Int], taken: [Int]) -> Text {
  total = (added.sum() - taken.sum()).with_noun("tick", "ticks").replace("-", "−")
  if added.size + taken.size == 1 { return total }
  "{added.map(n => "{n}").join(" + ")}{taken.map(n => " − {n}").join("")} = {total}"
}

fn spread(cycles: Int) -> Text {
  if cycles == 1 { "" } else { " over {cycles} cycles" }
}
