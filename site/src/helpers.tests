import test_tabs { BoundingBox, BrowserTab, becomes_true, css, role }
import ./actions { Kind }
import ./notation
import ./rhythm { Rhythm, solve }
import ./score { Score, Ticks, Wait }

pub fn score_of(kinds: [Kind], waits: [Wait]) -> Score {
  var score = Score()
  for kind in kinds { score.add_action(kind) }
  for wait in waits { score.add_wait(wait) }
  score
}

type Spot = Int where 0 <= it < 16
type Short = Int where 0 <= it <= 9
data WaitSketch { from: Spot, to: Spot, least: Short, slack: Short?, skips_a_turn: Bool }

// The raw material for a generated score, which has at least one action.
pub data Sketch { first: Kind, rest: List<Kind>, waits: List<WaitSketch> }

// The waits are few and short, so that a good share of the scores have a rhythm.
pub fn Sketch.score(self, max_actions: Int = 16) -> Score {
  kinds = [@first] + @rest[..min(@rest.size, max_actions - 1)]
  score_of(kinds, @waits[..min(@waits.size, kinds.size + 1)].map(wait => wait.among(kinds.size)))
}

fn WaitSketch.among(self, count: Size) -> Wait {
  (from, to) = (@from % count, @to % count)
  Wait {
    from,
    to,
    least: @least,
    most: @slack.map(slack => Ticks(@least + slack)),
    reaches_next_cycle: to <= from or @skips_a_turn,
  }
}

// Pins those of the score's cards that have a true in their place.
pub fn with_pins(score: Score, pins: [Bool]) -> Score {
  var pinned = copy score
  for at, is_pinned in pins.first_items(score.actions.size) {
    if is_pinned { pinned.toggle_pin(at) }
  }

  pinned
}

// The cards on the board, in order, as in "Pat 1 tick 4".
pub fn cards(tab: BrowserTab) -> List<Text> {
  ticks = tab.texts(css(".action small"))
  names = tab.texts(css(".action strong"))
  List.filled_by(names.size, i => "{names[i]} {ticks[i]}")
}

// The names of the cards that look pinned.
pub fn pinned_cards(tab: BrowserTab) -> List<Text> { tab.texts(css(".action.pinned strong")) }

// All that the search has to say, as in "Best so far: 12 ticks".
pub fn report(tab: BrowserTab) -> List<Text> { tab.texts(css(".report p, .report li")) }

// Runs a search until it ends, and returns its report.
pub fn run_search(tab: BrowserTab, button: Str = "Find a faster order") -> List<Text> {
  tab.click(button)
  expect becomes_true(10s, () => tab.is_visible(button))
  report(tab)
}

pub fn choose(tab: BrowserTab, menu: Str, choice: Str) {
  tab.click(menu)
  tab.click(role(:menuitem, choice))
}

pub fn pick_kind(tab: BrowserTab, card: Str, kind: Str) {
  tab.click(card)
  tab.click(kind)
}

pub fn set_minimum(tab: BrowserTab, arc: Str, ticks: Int) {
  tab.click("Wait {arc}")
  tab.type("The minimum in ticks", "{ticks}")
  tab.press("enter")
}

pub fn tab_to(tab: BrowserTab, control: Str) {
  for _ in 0..100 {
    if tab.is_focused(control) { break }
    tab.press("tab")
  }

  expect tab.is_focused(control)
}

pub fn window_box(width: Int, height: Int) -> BoundingBox {
  BoundingBox { x: 0.0, y: 0.0, width: F64(width), height: F64(height) }
}

// A page scrolls by whole pixels, so a box may be out by a part of one.
pub fn lies_within(box: BoundingBox, frame: BoundingBox) -> Bool {
  frame.x - 1.0 < box.x < frame.x + frame.width - box.width + 1.0
    and frame.y - 1.0 < box.y < frame.y + frame.height - box.height + 1.0
}

pub fn read_score(written: Str) -> Score { notation.read(written) else panic("that isn't a score") }

pub fn rhythm_of(written: Str) -> Rhythm {
  :solved(rhythm, _) = solve(read_score(written)) else panic("that's a contradiction")
  rhythm
}
