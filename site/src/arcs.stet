// Lays out the arcs that join the cards on the board. Those within a cycle go above the cards, and
// those that reach into the next cycle go below.
import ./chain { Bound }
import ./desk { Desk }
import ./rhythm { is_asked_for }
import ./score { Score, Wait }

// An arc is one of the player's waits, the spacing that a chain relies on, or a new wait that's
// still being drawn.
pub type Subject = wait(position: Size) | spacing | new_wait

pub data Arc {
  subject: Subject,
  from: Size,
  to: Size,
  label: Text,
  is_below: Bool,
  is_in_chain: Bool,
  // How many arcs could fit between this one and the cards.
  level: Int = 0,
}

pub fn Arc.left(self) -> Size { min(@from, @to) }

pub fn Arc.right(self) -> Size { max(@from, @to) }

// The arcs of the draft. Those that are lit are just the bounds of the solver's chains.
pub fn of_desk(desk: Desk) -> List<Arc> {
  claim every arc in result {
    arc.is_in_chain == any bound: Bound { desk.verdict.rests_on(bound) and draws(arc, bound) }
  }

  claim every bound: Bound {
    if desk.verdict.rests_on(bound) {
      any arc in result { arc.is_in_chain and draws(arc, bound) }
    }
  }

  claim shows_waits(result, desk.draft)

  lay_out(desk.draft, desk.verdict.chain())
}

// The arc stands for the bound, and joins the same two cards. A maximum's bound runs backward.
spec fn draws(arc: Arc, bound: Bound) -> Bool {
  arc.is_below == (bound.laps != 0) and match bound.cause {
    :minimum(at) => arc.subject == :wait(at) and arc.from == bound.from and arc.to == bound.to
    :maximum(at) => arc.subject == :wait(at) and arc.from == bound.to and arc.to == bound.from
    :spacing => arc.subject == :spacing
      and arc.from == bound.from
      and arc.to == bound.to
      and arc.label == "{bound.ticks}+"
  }
}

// Every wait has an arc between its own two cards, lit or not.
spec fn shows_waits(arcs: [Arc], score: Score) -> Bool {
  every at, wait in score.waits {
    any arc in arcs {
      arc.subject == :wait(at)
        and arc.from == wait.from
        and arc.to == wait.to
        and arc.is_below == wait.reaches_next_cycle
    }
  }
}

spec fn lights(arcs: [Arc], chain: [Bound]) -> Bool {
  (every arc in arcs {
    arc.is_in_chain == any bound in chain { draws(arc, bound) }
  })
    and every bound in chain {
      any arc in arcs { draws(arc, bound) }
    }
}

// The arcs come shortest first, and each takes the lowest level where it meets no other.
pub fn lay_out(score: Score, chain: [Bound]) -> List<Arc> {
  proved require every bound in chain { is_asked_for(score, bound) }
  claim lights(result, chain) and shows_waits(result, score)

  var placed = List<Arc>()
  for arc in take arcs_of(score, chain).sorted_by(arc => arc.right() - arc.left()) {
    var level = 0
    while placed.any(other => other.level == level and other.is_in_the_way_of(arc)) { level += 1 }
    placed.push(Arc { ..arc, level })
  }

  placed
}

// A new wait's arc goes outside all the other arcs, so that they stay where they are while it's
// aimed.
pub fn of_new_wait(wait: Wait, others: [Arc]) -> Arc {
  is_below = wait.reaches_next_cycle
  level = height(others.filter(arc => arc.is_below == is_below))
  Arc {
    subject: :new_wait,
    from: wait.from,
    to: wait.to,
    label: "",
    is_below,
    is_in_chain: false,
    level,
  }
}

// How many levels these arcs take up.
pub fn height(arcs: [Arc]) -> Int { arcs.map(arc => arc.level + 1).max() else 0 }

// Two arcs can share a level if they only meet at a card, unless one of them loops back to it.
fn Arc.is_in_the_way_of(self, other: Arc) -> Bool {
  shared = min(@right(), other.right()) - max(@left(), other.left())
  has_loop = @from == @to or other.from == other.to
  @is_below == other.is_below and (shared > 0 or (shared == 0 and has_loop))
}

fn arcs_of(score: Score, chain: [Bound]) -> List<Arc> {
  proved require every bound in chain { is_asked_for(score, bound) }
  claim lights(result, chain) and shows_waits(result, score)

  var arcs = List<Arc>()
  for at, wait in score.waits {
    arcs.push(Arc {
      subject: :wait(at),
      from: wait.from,
      to: wait.to,
      label: label_of(wait),
      is_below: wait.reaches_next_cycle,
      is_in_chain: chain.any(bound => bound.wait() == at),
    })
  }

  for bound in chain {
    if bound.cause != :spacing { continue }
    arc = Arc {
      subject: :spacing,
      from: bound.from,
      to: bound.to,
      label: "{bound.ticks}+",
      is_below: bound.laps == 1,
      is_in_chain: true,
    }

    // The two chains of a contradiction may share a bound.
    if not arcs.has(arc) { arcs.push(arc) }
  }

  arcs
}

fn label_of(wait: Wait) -> Text {
  most = wait.most else return "{wait.least}+"
  if most == wait.least { "={most}" } else { "{wait.least}–{most}" }
}
