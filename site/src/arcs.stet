// Lays out the arcs that link the cards on the board. Those within a cycle go above the cards, and
// those that reach into the next cycle go below.
import ./chain { Bound }
import ./score { Score, Wait }

// An arc is one of the player's waits, the spacing that a chain relies on, or a wait that's still
// being drawn.
pub type Subject = wait(position: Size) | spacing | sketch

pub data Arc {
  subject: Subject,
  from: Size,
  to: Size,
  label: Text,
  is_below: Bool,
  is_in_chain: Bool,
  // How many arcs could fit between this one and the cards.
  level: Int = 0,
}

pub fn Arc.left(self) -> Size { min(@from, @to) }

pub fn Arc.right(self) -> Size { max(@from, @to) }

// The arcs come shortest first, and each takes the lowest level where it meets no other.
pub fn lay_out(score: Score, chain: [Bound]) -> List<Arc> {
  var placed = List<Arc>()
  for arc in take arcs_of(score, chain).sorted_by(arc => arc.right() - arc.left()) {
    var level = 0
    while placed.any(other => other.level == level and other.is_in_the_way_of(arc)) { level += 1 }
    placed.push(Arc { ..arc, level })
  }

  placed
}

// A sketch goes outside all the other arcs, so that they stay where they are while it's aimed.
pub fn sketch(wait: Wait, others: [Arc]) -> Arc {
  is_below = wait.reaches_next_cycle
  level = height(others.filter(arc => arc.is_below == is_below))
  Arc {
    subject: :sketch,
    from: wait.from,
    to: wait.to,
    label: "",
    is_below,
    is_in_chain: false,
    level,
  }
}

// How many levels these arcs take up.
pub fn height(arcs: [Arc]) -> Int { arcs.map(arc => arc.level + 1).max() else 0 }

// Two arcs can share a level if they only meet at a card, unless one of them loops back to it.
fn Arc.is_in_the_way_of(self, other: Arc) -> Bool {
  shared = min(@right(), other.right()) - max(@left(), other.left())
  has_loop = @from == @to or other.from == other.to
  @is_below == other.is_below and (shared > 0 or (shared == 0 and has_loop))
}

fn arcs_of(score: Score, chain: [Bound]) -> List<Arc> {
  var arcs = List<Arc>()
  for at, wait in score.waits {
    arcs.push(Arc {
      subject: :wait(at),
      from: wait.from,
      to: wait.to,
      label: label_of(wait),
      is_below: wait.reaches_next_cycle,
      is_in_chain: chain.any(bound => bound.wait() == at),
    })
  }

  for bound in chain {
    if bound.cause != :spacing { continue }
    arc = Arc {
      subject: :spacing,
      from: bound.from,
      to: bound.to,
      label: "{bound.ticks}+",
      is_below: bound.laps == 1,
      is_in_chain: true,
    }

    // The two chains of a contradiction may share a bound.
    if not arcs.has(arc) { arcs.push(arc) }
  }

  arcs
}

fn label_of(wait: Wait) -> Text {
  most = wait.most else return "{wait.least}+"
  if most == wait.least { "={most}" } else { "{wait.least}–{most}" }
}
