// The scores that the page comes with. Some are puzzles, in which only the order of the cards may
// be changed.
import ./desk { Desk }
import ./notation
import ./score { Score }
import ./tempo { Tempo }

// A puzzle's goal is the shortest cycle of any order.
pub table Recipe | title: Str              | tempo: Tempo | goal: Int? {
  classic        | "Pound, turn and pound" | 12           | none
  two_mallets    | "Two mallets"           | 12           | none
  festival       | "Festival night"        | 16           | none
  express        | "Nara express"          | 18           | none
  blank          | "An empty mortar"       | 12           | none
  take_turns     | "Take turns"            | 12           | 12
  let_it_soak    | "Let it soak"           | 12           | 13
  quarrel        | "The quarrel"           | 12           | 14
}

table written(recipe: Recipe) -> Str {
  :classic     => "s1.p1.c1.s2.w1_0-1-4.1-3-4.2-3-2-3.3-4-3.4-0-5n"
  :two_mallets => "s1.c1.p1.k1.c2.w1_0-2-3.2-3-4.3-5-3.5-0-4n.1-2-0-0.4-5-0-0"
  :festival    => "s1.p1.k1.p2.s2.k2.w1.p3.c1_0-2-6.2-4-6.4-5-4.1-2-2-2.3-4-2-2.5-6-4.6-7-4.7-8-4.8-0-4n"
  :express     => "s1.c2.p1.k1.p2_1-2-0-0"
  :blank       => "_"
  :take_turns  => "s1.s2.k1.k2.p1.p2_"
  :let_it_soak => "s1.w1.s2.p1.k1.p2_1-2-9.2-3-6.4-5-5"
  :quarrel     => "s1.c1.p1.k1.w1.s2.p2_0-2-7.1-5-2-3.4-3-6-7n.2-5-5.3-6-2-3.5-4-4n"
}

pub table note(recipe: Recipe) -> Str {
  :classic     => "Start the team, and then loosen the gold chain. How fast can one mallet go?"
  :two_mallets => "A second pounder strikes while the first one lifts. Each call is tied to the hand."
  :festival    => "Three, three, two. Exact waits tuck a pat in just ahead of the blows."
  :express     => "Nothing holds this team back but the mortar itself."
  :blank       => "Add some actions, and then link them with waits."
  :take_turns  => "Each pounder stands idle while lifting the mallet."
  :let_it_soak => "The waits are long, but other work can go on during them."
  :quarrel     => "Everyone has a demand, and in this order they can't all be met."
}

pub fn Recipe.score(self) -> Score {
  notation.read(written(self)) else panic("a recipe isn't a score")
}

pub type Progress = unsolved | solved | altered

// Returns none for a recipe that isn't a puzzle.
pub fn Recipe.progress(self, desk: Desk) -> Progress? {
  goal = try @goal
  if not desk.draft.is_reordering_of(@score()) { return :altered }
  if desk.is_solved() and desk.rhythm.timing.period <= goal { :solved } else { :unsolved }
}
