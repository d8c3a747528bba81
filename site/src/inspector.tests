import test_tabs { BoundingBox, BrowserTab, css, open_tab, wait }
import ./actions { Kind }
import ./helpers {
  Sketch, cards, choose, enter_ticks, full_score, lies_within, open_score, pick_kind, pinned_cards,
  set_minimum, tab_to, window_box,
}
import ./notation
import ./score { Wait }

with test_tabs

test "raising a minimum moves what waits for it" {
  tab = open_tab("/")
  tab.click("Wait Strike 1 → Pat 1: 4+")
  tab.click("Raise the minimum")
  expect tab.texts(css(".action small")) == ["tick 0", "tick 5", "tick 6", "tick 9", "tick 12"]
  enter_ticks(tab, "minimum", 0)
  expect cards(tab)[1] == "Pat 1 tick 2" and tab.is_disabled("Lower the minimum")
}

test "what isn't a whole number of ticks is turned down" {
  tab = open_tab("/")
  tab.click("Wait Strike 1 → Pat 1: 4+")
  tab.type("The minimum in ticks", each("2.5", "-1", "100", "", "soon"))
  tab.click("Wait Strike 2 → Splash 1: 3+")
  expect tab.is_visible("Wait Strike 1 → Pat 1: 4+")
  expect tab.value("The minimum in ticks") == "3"
}

test "a maximum of 100 is refused with the range" {
  tab = open_score("s1.p1.s2_0-1-60.1-2-39.0-2-0-99")
  tab.click("Wait Strike 1 → Strike 2: 0–99")
  enter_ticks(tab, "maximum", 100)
  expect tab.has_text(css("body"), "from 0 to 99")
    and tab.is_visible("Wait Strike 1 → Strike 2: 0–99")
}

test "whatever is typed in either field is taken, or else told the range" {
  name = each("minimum", "maximum")
  (typed, taken) = each(
    ("0", some("0")),
    ("99", some("99")),
    (" 7 ", some("7")),
    ("１２", some("12")),
    ("100", none),
    ("-1", none),
    ("2.5", none),
    ("99999999999999999999", none),
    ("", none),
    ("soon", none),
  )
  tab = open_score("s1.p1_0-1-5-5")
  tab.click("Wait Strike 1 → Pat 1: =5")
  tab.type("The {name} in ticks", typed)
  if each(true, false) { tab.press("enter") } else { tab.click("Pat 1") }
  expect tab.has_text(css("body"), "A {name} is from 0 to 99 whole ticks.") == (taken is none)
  label = taken.map(ticks => if name == "minimum" { "{ticks}–5" } else { "5–{ticks}" }) else "=5"
  expect tab.texts(css("button.arc-label")) == [label]
}

test "a number that's left in the field goes to its own wait" {
  tab = open_tab("/")
  tab.click("Wait Strike 1 → Pat 1: 4+")
  tab.type("The minimum in ticks", "7")
  tab.click("Wait Strike 2 → Splash 1: 3+")
  expect tab.is_visible("Wait Strike 1 → Pat 1: 7+")
    and tab.is_visible("Wait Strike 2 → Splash 1: 3+")
}

test "a new maximum changes nothing until it's lowered" {
  tab = open_tab("/")
  before = cards(tab)
  tab.click("Wait Splash 1 → Strike 1, next cycle: 5+")
  tab.click("At most")
  expect tab.value("The maximum in ticks") == "5" and cards(tab) == before
  tab.click("Lower the maximum")
  expect cards(tab)[0] == "Strike 1 was tick 0"
  tab.click("At most")
  expect cards(tab) == before
}

test "a wait that lasts longer than any maximum can't be given one, and the page says why" {
  tab = open_score("s1.p1.s2_0-1-60.1-2-60.0-2-0")
  tab.reload()
  tab.click("Wait Strike 1 → Strike 2: 0+")
  tab.click("At most")
  expect not tab.is_checked("At most") and tab.texts(css(".period")) == ["126"]
  expect tab.is_visible("This wait now lasts 120 ticks, and a maximum can be 99 at most.")
  expect tab.is_disabled("Undo")

  set_minimum(tab, "Pat 1 → Strike 2: 60+", 39)
  tab.click("Wait Strike 1 → Strike 2: 0+")
  tab.click("At most")
  expect tab.value("The maximum in ticks") == "99"
  expect tab.texts(css(".verdict h2")) == ["Why 105 ticks, and no fewer?"]
}

test "a wait can be sent into the next cycle, or removed" {
  tab = open_tab("/")
  tab.click("Wait Strike 2 → Splash 1: 3+")
  tab.click("Next cycle")
  expect cards(tab)[4] == "Splash 1 tick 10"
  expect tab.is_visible("Wait Strike 2 → Splash 1, next cycle: 3+")
  tab.click("Remove")
  expect tab.texts(css(".below button")) == ["5+"]
}

test "a step counts from a number that was typed and not yet entered" {
  tab = open_tab("/")
  tab.click("Wait Strike 1 → Pat 1: 4+")
  tab.type("The minimum in ticks", "20")
  tab.click("Raise the minimum")
  expect tab.is_visible("Wait Strike 1 → Pat 1: 21+")
}

test "the stepper holds still as the chain changes" {
  tab = open_tab("/")
  tab.resize(390, 1200)
  tab.click("Wait Splash 1 → Strike 1, next cycle: 5+")
  before = tab.bounding_box("Lower the minimum")
  for _ in 0..3 { tab.click("Lower the minimum") }
  expect tab.count(css(".below .spacing")) == 1 and tab.bounding_box("Lower the minimum") == before
}

fn marked_kinds(tab: BrowserTab) -> List<Text> { tab.texts(css(".kinds [aria-pressed=true]")) }

test "a card that's given another kind keeps its place, its pin and its waits" {
  tab = open_tab("/")
  tab.click("Pin Strike 2")
  tab.click("Strike 2")
  expect tab.texts(css(".kinds button")) == ["Strike", "Counter", "Pat", "Splash", "Call"]
  expect marked_kinds(tab) == ["Strike"]
  tab.click("Counter")
  changed: List<Text> = [
    "Strike 1 tick 0", "Pat 1 tick 4", "Call 1 tick 5", "Counter 1 tick 8", "Splash 1 tick 11",
  ]
  expect cards(tab) == changed and tab.texts(css(".period")) == ["16"]
  expect pinned_cards(tab) == ["Counter 1"] and marked_kinds(tab) == ["Counter"]
  expect tab.texts(css(".action[aria-pressed=true] strong")) == ["Counter 1"]
  expect tab.is_focused("Counter")

  tab.click("Undo")
  expect cards(tab)[3] == "Strike 2 tick 8" and pinned_cards(tab) == ["Strike 2"]
  tab.click("Redo")
  tab.reload()
  expect cards(tab) == changed
  tab.click("Copy link")
  expect (tab.copied() else "").ends_with(
    "?score=s1.p1.c1.k1f.w1_0-1-4.1-3-4.2-3-2-3.3-4-3.4-0-5n&tempo=12"
  )
}

test "a card takes the lowest free number of its new kind, and its own kind does nothing" {
  tab = open_score("s1.p1.p3.w1_")
  tab.reload()
  pick_kind(tab, "Pat 3", "Pat")
  expect tab.texts(css(".period")) == ["9"] and tab.is_disabled("Undo")
  pick_kind(tab, "Splash 1", "Pat")
  expect tab.texts(css(".action strong")) == ["Strike 1", "Pat 1", "Pat 3", "Pat 2"]
  expect tab.texts(css(".period")) == ["8"]
  tab.click("Undo")
  pick_kind(tab, "Pat 1", "Call")
  expect cards(tab) == ["Strike 1 tick 0", "Call 1 tick 0", "Pat 3 tick 2", "Splash 1 tick 4"]
  expect tab.texts(css(".period")) == ["7"]
  tab.click("Call")
  tab.click("Undo")
  expect cards(tab)[1] == "Pat 1 tick 2" and tab.is_disabled("Undo")
}

test "a change of kind can make a contradiction, and mend it" {
  tab = open_score("s1.k1.p1_0-1-2-3")
  pick_kind(tab, "Counter 1", "Strike")
  expect tab.texts(css(".action strong")) == ["Strike 1", "Strike 2", "Pat 1"]
  expect tab.texts(css(".conclusion"))
    == ["This needs at least 6 ticks, but allows at most 3 ticks."]
  expect tab.is_visible("Until they're mended, the team keeps its last rhythm, of 6 ticks.")
  tab.click("Counter")
  expect cards(tab) == ["Strike 1 tick 0", "Counter 1 tick 2", "Pat 1 tick 4"]
}

test "a card of a full score is given another kind by the keys alone" {
  key = each("enter", "space")
  tab = open_score(full_score)
  expect tab.texts(css(".period")) == ["56"]
  for control in ["Pat 8", "Call"] {
    tab_to(tab, control)
    tab.press(key)
  }

  expect tab.texts(css(".action strong"))[14..] == ["Pat 7", "Call 1"]
  expect tab.texts(css(".period")) == ["54"] and tab.is_focused("Call")
  tab.press("ctrl+z")
  expect cards(tab)[15] == "Pat 8 tick 54"
}

test "the kinds and Remove are all in view at once, and the page doesn't scroll sideways" {
  width = each(390, 1280)
  tab = open_score(full_score)
  tab.resize(width, 800)
  tab.click("Dismiss")
  tab.click("Pat 8")
  for kind in ["Call", "Counter"] {
    tab.click(kind)
    (strip, boxes) =
      (tab.bounding_box(css(".inspector")), tab.bounding_boxes(css(".inspector button")))
    expect boxes.size == 6 and not tab.overflows_horizontally(css("html"))
    for box in boxes {
      expect 0.0 <= strip.x <= box.x and box.x + box.width <= strip.x + strip.width <= F64(width)
      expect 0.0 <= box.y <= 800.5 - box.height and boxes.count(other => other.overlaps(box)) == 1
    }

    expect not tab.overflows_horizontally(css(".kinds .kind-counter"))
  }
}

test "the kinds hold still as they're tried, even with the card scrolled out of sight" {
  (width, height) = each((390, 200), (390, 800), (1280, 800))
  tab = open_tab("/")
  tab.resize(width, height)
  pick_kind(tab, "Strike 2", "Strike")
  before = tab.bounding_boxes(css(".kinds button"))
  expect (tab.bounding_box("Strike 2").y < 0.0) == (height == 200)
  for kind in ["Counter", "Call", "Strike"] {
    tab.click(kind)
    wait(500ms)
    expect tab.bounding_boxes(css(".kinds button")) == before
  }
}

test "a puzzle doesn't count while one of its cards has another kind" {
  tab = open_tab("/")
  choose(tab, "Puzzles", "Take turns")
  expect tab.texts(css(".period")) == ["20"]
  pick_kind(tab, "Pat 2", "Splash")
  expect tab.texts(css(".period")) == ["21"]
  expect tab.texts(css(".progress p")) == ["It only counts with its own cards and waits."]
  tab.click("Pat")
  expect cards(tab)[5] == "Pat 2 tick 18"
  expect tab.texts(css(".progress p")) == ["Reach 12 ticks, only by moving the cards."]
}

// A page scrolls by whole pixels, so a box may be out by a part of one.
const part_of_a_pixel = 0.99

// All of a card, or of a wait's number, can be seen.
fn is_in_sight(tab: BrowserTab, target: Str, window: BoundingBox) -> Bool {
  box = tab.bounding_box(target)
  lies_within(box, window, slack: part_of_a_pixel)
    and lies_within(box, tab.bounding_box(css(".board-scroll")), slack: part_of_a_pixel)
    and not box.overlaps(tab.bounding_box(css(".inspector")))
}

fn shows_controls(tab: BrowserTab, window: BoundingBox) -> Bool {
  tab.bounding_boxes(css(".inspector button, .inspector input"))
    .all(box => lies_within(box, window, slack: part_of_a_pixel))
}

test "in a short window, the strip covers no card at first, nor one that's added" {
  (width, height) = each((1366, 650), (1280, 600), (1024, 650), (844, 390))
  (tab, window) = (open_tab("/"), window_box(width, height))
  tab.resize(width, height)
  strip = tab.bounding_box(css(".inspector"))
  expect not tab.bounding_boxes(css(".action")).any(card => card.overlaps(strip))
  tab.click("Add Pat")
  expect is_in_sight(tab, "Pat 2", window) and shows_controls(tab, window)
}

test "in a short window, what's reached by the keys or selected is in sight" {
  (tab, window) = (open_tab("/"), window_box(1366, 650))
  tab.resize(1366, 650)
  tab_to(tab, "Strike 2")
  expect is_in_sight(tab, "Strike 2", window)
  tab.press("enter")
  expect is_in_sight(tab, "Strike 2", window) and shows_controls(tab, window)
  tab.click("Counter")
  expect is_in_sight(tab, "Counter 1", window) and shows_controls(tab, window)
  number = "Wait Splash 1 → Strike 1, next cycle: 5+"
  tab.click(number)
  expect is_in_sight(tab, number, window) and shows_controls(tab, window)
}

test "the strip stays in sight when an edit gives it another row" {
  (tab, window) = (open_tab("/"), window_box(760, 390))
  tab.resize(760, 390)
  tab.click("Wait Splash 1 → Strike 1, next cycle: 5+")
  height = tab.bounding_box(css(".inspector")).height
  tab.click("At most")
  expect tab.bounding_box(css(".inspector")).height > height
  expect is_in_sight(tab, css(".selected button"), window) and shows_controls(tab, window)
}

test "all of a card is in sight whichever of its buttons the keys have reached" {
  set_time_limit(120s)
  (tab, window) = (open_score(full_score), window_box(844, 390))
  tab.resize(844, 390)
  for card in tab.texts(css(".action strong")) {
    for control in ["Move {card}", card, "Pin {card}", "Add a wait after {card}"] {
      tab_to(tab, control)
      expect is_in_sight(tab, card, window)
    }
  }
}

type Width = Int where 760 <= it <= 1500
type Height = Int where 390 <= it <= 900
type Pile = Int where 1 <= it <= 12

// A card, a number or a control is picked by its place among those that there are.
type Thing = card(u8) | number_above(u8) | number_below(u8)
type Deed = add(Kind) | select(Thing) | reach(Thing) | begin_wait(u8) | use_strip(u8) | scroll_away

fn card_name(tab: BrowserTab, at: u8) -> Text {
  names = tab.texts(css(".action strong"))
  names[at % names.size]
}

fn target_of(tab: BrowserTab, thing: Thing) -> Text {
  (side, at) = match thing {
    :card(at) => return card_name(tab, at)
    :number_above(at) => (".above", at)
    :number_below(at) => (".below", at)
  }

  count = tab.count(css("{side} button"))
  if count == 0 { return card_name(tab, at) }
  css("{side} .arc:nth-child({at % count + 1} of :has(button)) button")
}

test "whatever was just added, selected, changed or reached is in sight, in any wide window" (
  width: Width,
  height: Height,
  sketch: Sketch,
  piled: (Pile, Pile),
  deeds: [Deed; 4],
) {
  set_time_limit(240s)

  // The piles of waits, above and below the cards, can make the board taller than the window.
  var score = sketch.score(max_actions: 7)
  for at in 0..piled.0 + piled.1 {
    score.add_wait(Wait { from: 0, to: 0, least: 0, reaches_next_cycle: at >= piled.0 })
  }

  (tab, window) = (open_score(notation.write(score)), window_box(width, height))
  tab.click("Dismiss")
  tab.resize(width, height)
  for deed in deeds {
    match deed {
      :add(kind) => tab.click("Add {kind.label}")
      :select(thing) => tab.click(target_of(tab, thing))
      :begin_wait(at) => tab.press_in("Add a wait after {card_name(tab, at)}", "enter")
      :use_strip(at) => {
        controls = ["Counter", "Splash", "Call", "Next cycle", "At most", "Raise the minimum"]
        shown = controls.filter(control => tab.is_visible(control) and tab.count(control) == 1)
        if shown.is_empty() { continue }
        tab.click(shown[at % shown.size])
      }
      :reach(thing) => {
        target = target_of(tab, thing)
        tab.press_in(target, "shift+tab")
        tab.press("tab")
        expect tab.is_focused(target) and is_in_sight(tab, target, window)
        continue
      }
      :scroll_away => {
        tab.hover(css("h1"))
        continue
      }
    }

    expect is_in_sight(tab, css(".action[aria-pressed=true], .selected button"), window)
    expect shows_controls(tab, window)
  }
}
