// The scores that the page comes with.
import ./notation
import ./score { Score }

pub table Recipe | title: Str              | written: Str {
  classic        | "Pound, turn and pound" | "s1.p1.c1.s2.w1_0-1-4.1-3-4.2-3-2-3.3-4-3.4-0-5n"
}

pub fn Recipe.score(self) -> Score { notation.read(@written) else panic("a recipe isn't a score") }
