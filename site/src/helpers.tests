import test_tabs { BoundingBox, BrowserTab, becomes_true, css, open_tab, role }
import ./actions { Kind }
import ./notation
import ./recipes { Recipe }
import ./rhythm { Rhythm, solve }
import ./score { Score, Ticks, Wait }
import ./tempo { Tempo }

// The score of a first visit, a cycle of 16.
pub const first_score = notation.write(Recipe.classic.score())

// Sixteen cards in a slow order, a cycle of 56. No search of it is over within a few rounds.
pub const full_score = "s1.s2.s3.s4.k1.k2.k3.k4.p1.p2.p3.p4.p5.p6.p7.p8_"

// Sixteen cards that take turns in the mortar. They don't all fit, so the board scrolls.
pub const wide_score = "s1.p1.k1.w1.s2.p2.k2.w2.s3.p3.k3.w3.s4.p4.k4.w4_"

// A cycle of 22, with the strike on 0, and the pat and call on 20. The next pat waits 20 ticks
// after the call.
pub const slow_pat = "s1.p1.c1_0-1-20.1-0-2n.2-1-20n"

// A cycle of 12, with the pat on 5. The next pat has to be exactly 12 ticks later.
pub const steady_pat = "s1.p1_0-1-5.1-1-12-12n"

pub fn read_score(written: Str) -> Score { notation.read(written) else panic("that isn't a score") }

pub fn rhythm_of(written: Str) -> Rhythm {
  :solved(rhythm, _) = solve(read_score(written)) else panic("that's a contradiction")
  rhythm
}

pub fn score_of(kinds: [Kind], waits: [Wait]) -> Score {
  var score = Score()
  for kind in kinds { score.add_action(kind) }
  for wait in waits { score.add_wait(wait) }
  score
}

type Spot = Int where 0 <= it < 16
type Short = Int where 0 <= it <= 9
data WaitSketch { from: Spot, to: Spot, least: Short, slack: Short?, skips_a_turn: Bool }

// The raw material for a generated score, which has at least one action.
pub data Sketch { first: Kind, rest: List<Kind>, waits: List<WaitSketch> }

// The waits are few and short, so that a good share of the scores have a rhythm.
pub fn Sketch.score(self, max_actions: Int = 16) -> Score {
  kinds = [@first] + @rest[..min(@rest.size, max_actions - 1)]
  score_of(kinds, @waits[..min(@waits.size, kinds.size + 1)].map(wait => wait.among(kinds.size)))
}

// A generated list is mostly short, so a test that needs many cards draws their kinds by itself.
pub fn Sketch.with_kinds(self, kinds: [Kind]) -> Sketch {
  Sketch { ..self, first: kinds[0], rest: kinds[1..] }
}

fn WaitSketch.among(self, count: Size) -> Wait {
  (from, to) = (@from % count, @to % count)
  Wait {
    from,
    to,
    least: @least,
    most: @slack.map(slack => Ticks(@least + slack)),
    reaches_next_cycle: to <= from or @skips_a_turn,
  }
}

// Pins those of the score's cards that have a true in their place.
pub fn with_pins(score: Score, pins: [Bool]) -> Score {
  var pinned = copy score
  for at, is_pinned in pins.first_items(score.actions.size) {
    if is_pinned { pinned.toggle_pin(at) }
  }

  pinned
}

pub fn link_of(written: Str, tempo: Tempo = 12) -> Text { "/?score={written}&tempo={tempo}" }

pub fn open_score(written: Str, tempo: Tempo = 12) -> BrowserTab {
  open_tab(link_of(written, tempo: tempo))
}

// Presses Copy link, and returns what the link has after its "?".
pub fn copy_query(tab: BrowserTab) -> Text {
  tab.click("Copy link")
  (tab.copied() else "").cut('?').1 else panic("no link was copied")
}

// The cards on the board, in order, as in "Pat 1 tick 4".
pub fn cards(tab: BrowserTab) -> List<Text> {
  ticks = tab.texts(css(".action small"))
  names = tab.texts(css(".action strong"))
  List.filled_by(names.size, i => "{names[i]} {ticks[i]}")
}

// The cards, without ticks during a contradiction, when those aren't the score's own.
pub fn own_cards(tab: BrowserTab) -> List<Text> {
  cards(tab).map(card => card.cut_text(" was tick").0.replace(" tick ?", ""))
}

// The names of the cards that look pinned.
pub fn pinned_cards(tab: BrowserTab) -> List<Text> { tab.texts(css(".action.pinned strong")) }

// All that the search has to say, as in "Best so far: 12 ticks".
pub fn report(tab: BrowserTab) -> List<Text> { tab.texts(css(".report p, .report li")) }

// Runs a search until it ends, and returns its report.
pub fn run_search(tab: BrowserTab, button: Str = "Find a faster order") -> List<Text> {
  tab.click(button)
  expect becomes_true(10s, () => tab.is_visible(button))
  report(tab)
}

// The warnings that are showing, without their buttons.
pub fn warnings(tab: BrowserTab) -> List<Text> {
  tab.texts(css("[data-kind=warning]")).map(text => text.replace(" ×", ""))
}

pub fn choose(tab: BrowserTab, menu: Str, choice: Str) {
  tab.click(menu)
  tab.click(role(:menuitem, choice))
}

// The earlier scores that are listed under Rhythms, after its five recipes.
pub fn earlier_scores(tab: BrowserTab) -> List<Text> {
  tab.click("Rhythms")
  choices = tab.texts(role(:menuitem))[5..].list()
  tab.press("escape")
  choices
}

pub fn pick_kind(tab: BrowserTab, card: Str, kind: Str) {
  tab.click(card)
  tab.click(kind)
}

pub fn set_minimum(tab: BrowserTab, arc: Str, ticks: Int) {
  tab.click("Wait {arc}")
  enter_ticks(tab, "minimum", ticks)
}

// Enters the "minimum" or the "maximum" of the wait that's selected.
pub fn enter_ticks(tab: BrowserTab, field: Str, ticks: Int) {
  tab.type("The {field} in ticks", "{ticks}")
  tab.press("enter")
}

// Moves a card by the keys, to the right if `places` is positive.
pub fn move(tab: BrowserTab, card: Str, places: Int) {
  tab.press_in("Move {card}", "space")
  for _ in 0..places.abs() {
    tab.press(if places > 0 { "right" } else { "left" })
  }

  tab.press("space")
}

pub fn tab_to(tab: BrowserTab, control: Str) {
  for _ in 0..100 {
    if tab.is_focused(control) { break }
    tab.press("tab")
  }

  expect tab.is_focused(control)
}

pub fn window_box(width: Int, height: Int) -> BoundingBox {
  BoundingBox { x: 0.0, y: 0.0, width: F64(width), height: F64(height) }
}

// The box may stick out by `slack` pixels on each side.
pub fn lies_within(box: BoundingBox, frame: BoundingBox, slack: F64 = 0.0) -> Bool {
  frame.x - slack <= box.x <= frame.x + frame.width - box.width + slack
    and frame.y - slack <= box.y <= frame.y + frame.height - box.height + slack
}
