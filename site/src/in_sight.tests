// Whatever is added, selected or reached by the keys is scrolled into sight.
import test_tabs { BoundingBox, BrowserTab, css, open_tab }
import ./actions { Kind }
import ./helpers { Sketch, full_score, lies_within, open_score, tab_to, window_box }
import ./notation
import ./score { Wait }

with test_tabs

// A page scrolls by whole pixels, so a box may be out by a part of one.
const part_of_a_pixel = 0.99

// All of a card, or of a wait's number, can be seen.
fn is_in_sight(tab: BrowserTab, target: Str, window: BoundingBox) -> Bool {
  box = tab.bounding_box(target)
  lies_within(box, window, slack: part_of_a_pixel)
    and lies_within(box, tab.bounding_box(css(".board-scroll")), slack: part_of_a_pixel)
    and not box.overlaps(tab.bounding_box(css(".strip")))
}

fn shows_controls(tab: BrowserTab, window: BoundingBox) -> Bool {
  tab.bounding_boxes(css(".strip button, .strip input"))
    .all(box => lies_within(box, window, slack: part_of_a_pixel))
}

test "a card that's added past the edge is scrolled into view" {
  tab = open_tab("/")
  tab.resize(375, 700)
  for _ in 0..3 { tab.click("Add Counter") }
  added = tab.bounding_box("Counter 3")
  expect added.x + added.width <= 375.0
}

test "in a short window, the strip covers no card at first, nor one that's added" {
  (width, height) = each((1366, 650), (1280, 600), (1024, 650), (844, 390))
  (tab, window) = (open_tab("/"), window_box(width, height))
  tab.resize(width, height)
  strip = tab.bounding_box(css(".strip"))
  expect not tab.bounding_boxes(css(".action")).any(card => card.overlaps(strip))
  tab.click("Add Pat")
  expect is_in_sight(tab, "Pat 2", window) and shows_controls(tab, window)
}

test "in a short window, what's reached by the keys or selected is in sight" {
  (tab, window) = (open_tab("/"), window_box(1366, 650))
  tab.resize(1366, 650)
  tab_to(tab, "Strike 2")
  expect is_in_sight(tab, "Strike 2", window)
  tab.press("enter")
  expect is_in_sight(tab, "Strike 2", window) and shows_controls(tab, window)
  tab.click("Counter")
  expect is_in_sight(tab, "Counter 1", window) and shows_controls(tab, window)
  number = "Wait Splash 1 → Strike 1, next cycle: 5+"
  tab.click(number)
  expect is_in_sight(tab, number, window) and shows_controls(tab, window)
}

test "the strip stays in sight when an edit gives it another row" {
  (tab, window) = (open_tab("/"), window_box(760, 390))
  tab.resize(760, 390)
  tab.click("Wait Splash 1 → Strike 1, next cycle: 5+")
  height = tab.bounding_box(css(".strip")).height
  tab.click("At most")
  expect tab.bounding_box(css(".strip")).height > height
  expect is_in_sight(tab, css(".selected button"), window) and shows_controls(tab, window)
}

test "picking what's selected already scrolls back to its controls" {
  control = each("Strike 2", "Add a wait after Strike 2", "Wait Strike 1 → Pat 1: 4+")
  (tab, window) = (open_tab("/"), window_box(1366, 500))
  tab.resize(1366, 500)
  for _ in 0..2 {
    tab.press_in(control, "enter")
    expect shows_controls(tab, window)
    tab.hover(css("h1"))
    expect not shows_controls(tab, window)
  }
}

test "the page holds still while a wait is dragged, and shows its controls once it's dropped" {
  target = each("Splash 1", "Pat 1")
  (tab, window) = (open_tab("/"), window_box(1366, 500))
  tab.resize(1366, 500)
  tab.hover("Add a wait after Pat 1")
  before = tab.bounding_box(css(".board")).y
  tab.pointer_down()
  for card in ["Call 1", target] { tab.point_at(card, 40.0, 10.0) }
  expect tab.is_visible("Cancel") and not shows_controls(tab, window)
  expect tab.bounding_box(css(".board")).y == before
  tab.pointer_up()
  expect tab.is_visible("Cancel") == (target == "Pat 1") and shows_controls(tab, window)
}

test "the first card of an empty score is scrolled to, with its controls" {
  (tab, window) = (open_score("_"), window_box(844, 390))
  tab.resize(844, 390)
  tab.click("Add Pat")
  expect is_in_sight(tab, "Pat 1", window) and shows_controls(tab, window)
}

test "a window is wide from 760, for the layout and for the scrolling alike" {
  (width, is_wide) = each((759, false), (760, true))
  (tab, window) = (open_score("s1.p1_0-0-1n{".0-0-1n".repeat(19)}"), window_box(width, 390))
  tab.resize(width, 390)
  tab.press_in("Pat 1", "enter")
  expect is_in_sight(tab, "Pat 1", window) and shows_controls(tab, window) == is_wide
  expect (tab.bounding_box(css(".wheel")).y == tab.bounding_box(css(".theater")).y) == is_wide
  expect (tab.bounding_box(css(".kinds")).y < tab.bounding_box("Remove").y + 10.0) == is_wide
}

test "all of a card is in sight whichever of its buttons the keys have reached" {
  set_time_limit(120s)
  (tab, window) = (open_score(full_score), window_box(844, 390))
  tab.resize(844, 390)
  for card in tab.texts(css(".action strong")) {
    for control in ["Move {card}", card, "Pin {card}", "Add a wait after {card}"] {
      tab_to(tab, control)
      expect is_in_sight(tab, card, window)
    }
  }
}

type Width = Int where 760 <= it <= 1500
type Height = Int where 390 <= it <= 900
type Pile = Int where 1 <= it <= 12

// A card, a number or a control is picked by its place among those that there are.
type Thing = card(u8) | number_above(u8) | number_below(u8)
type Deed = add(Kind) | select(Thing) | reach(Thing) | begin_wait(u8) | use_strip(u8) | scroll_away

fn card_name(tab: BrowserTab, at: u8) -> Text {
  names = tab.texts(css(".action strong"))
  names[at % names.size]
}

fn target_of(tab: BrowserTab, thing: Thing) -> Text {
  (side, at) = match thing {
    :card(at) => return card_name(tab, at)
    :number_above(at) => (".above", at)
    :number_below(at) => (".below", at)
  }

  count = tab.count(css("{side} button"))
  if count == 0 { return card_name(tab, at) }
  css("{side} .arc:nth-child({at % count + 1} of :has(button)) button")
}

test "whatever was just added, selected, changed or reached is in sight, in any wide window" (
  width: Width,
  height: Height,
  sketch: Sketch,
  piled: (Pile, Pile),
  deeds: [Deed; 4],
) {
  set_time_limit(240s)

  // The piles of waits, above and below the cards, can make the board taller than the window.
  var score = sketch.score(max_actions: 7)
  for at in 0..piled.0 + piled.1 {
    score.add_wait(Wait { from: 0, to: 0, least: 0, reaches_next_cycle: at >= piled.0 })
  }

  (tab, window) = (open_score(notation.write(score)), window_box(width, height))
  tab.click("Dismiss")
  tab.resize(width, height)
  for deed in deeds {
    match deed {
      :add(kind) => tab.click("Add {kind.label}")
      :select(thing) => tab.click(target_of(tab, thing))
      :begin_wait(at) => tab.press_in("Add a wait after {card_name(tab, at)}", "enter")
      :use_strip(at) => {
        controls = ["Counter", "Splash", "Call", "Next cycle", "At most", "Raise the minimum"]
        shown = controls.filter(control => tab.is_visible(control) and tab.count(control) == 1)
        if shown.is_empty() { continue }
        tab.click(shown[at % shown.size])
      }
      :reach(thing) => {
        target = target_of(tab, thing)
        tab.press_in(target, "shift+tab")
        tab.press("tab")
        expect tab.is_focused(target) and is_in_sight(tab, target, window)
        continue
      }
      :scroll_away => {
        tab.hover(css("h1"))
        continue
      }
    }

    expect is_in_sight(tab, css(".action[aria-pressed=true], .selected button"), window)
    expect shows_controls(tab, window)
  }
}
