import test_tabs { BrowserTab, css, open_tab }
import ./helpers { cards, open_score, pinned_cards, set_minimum, wide_score }

with test_tabs

fn wait_count(tab: BrowserTab) -> Int { tab.count(css("button.arc-label")) }

test "a new wait begins at its present length, so the rhythm stays as it was" {
  tab = open_tab("/")
  before = cards(tab)
  tab.click("Add a wait after Pat 1")
  expect tab.is_visible("What has to wait for Pat 1? Pick its card.")
  tab.click("Splash 1")
  expect tab.is_visible("Wait Pat 1 → Splash 1: 7+") and cards(tab) == before
  expect tab.texts(css(".strip h3")) == ["Pat 1 → Splash 1"]
}

test "a new wait that's longer than a minimum can be begins at 99" {
  tab = open_score("s1.p1.s2_0-1-60.1-2-60")
  before = cards(tab)
  tab.click("Add a wait after Strike 1")
  tab.click("Strike 2")
  expect tab.is_visible("Wait Strike 1 → Strike 2: 99+") and cards(tab) == before
}

test "a wait for an earlier card, or for the same one, reaches into the next cycle" {
  tab = open_tab("/")
  tab.click("Add a wait after Strike 2")
  tab.click("Pat 1")
  expect tab.is_visible("Wait Strike 2 → Pat 1, next cycle: 12+")
  tab.click("Add a wait after Call 1")
  tab.click("Call 1")
  expect tab.is_visible("Wait Call 1 → Call 1, next cycle: 16+")
}

test "drawing a wait that's there already selects it" {
  tab = open_tab("/")
  tab.click("Add a wait after Call 1")
  tab.click("Strike 2")
  expect wait_count(tab) == 5 and tab.value("The maximum in ticks") == "3"
}

test "a wait that's begun can be given up" {
  tab = open_tab("/")
  tab.click("Add a wait after Pat 1")
  tab.hover("Splash 1")
  expect tab.count(css(".above .new-wait")) == 1
  if each(true, false) { tab.press("escape") } else { tab.click("Cancel") }
  tab.click("Splash 1")
  expect wait_count(tab) == 5 and tab.count(css(".new-wait")) == 0
}

test "a wait is drawn by dragging, which moves no card" {
  tab = open_tab("/")
  before = cards(tab)
  tab.drag("Add a wait after Pat 1", "Splash 1")
  expect tab.is_visible("Wait Pat 1 → Splash 1: 7+") and cards(tab) == before
  expect tab.texts(css(".strip h3")) == ["Pat 1 → Splash 1"]
}

test "a drag that's dropped off the board, or interrupted, draws nothing" {
  tab = open_tab("/")
  tab.drag("Add a wait after Pat 1", css("h1"))
  expect wait_count(tab) == 5 and not tab.is_visible("Cancel")
  tab.finger_down("Add a wait after Pat 1", 10.0, 10.0)
  tab.finger_move("Splash 1", 40.0, 40.0)
  expect tab.count(css(".new-wait")) == 1 and tab.is_visible("Cancel")
  tab.cancel_touch()
  expect wait_count(tab) == 5 and not tab.is_visible("Cancel")
}

test "each arc runs from its first card to its second" {
  tab = open_tab("/")
  arc = tab.bounding_box(css(".below .arc"))
  (first, last) = (tab.bounding_box("Strike 1"), tab.bounding_box("Splash 1"))
  expect first.x < arc.x < first.x + first.width
  expect last.x < arc.x + arc.width < last.x + last.width
  expect tab.count(css(".below .leftward")) == 1 and tab.count(css(".above .leftward")) == 0
}

test "a score that's full of waits says so" {
  tab = open_score("s1.p1_0-1-2" + ".0-1-2".repeat(31))
  tab.click("Add a wait after Pat 1")
  tab.click("Strike 1")
  expect tab.is_visible("A score has room for 32 waits. Remove one first.")
    and wait_count(tab) == 32
}

test "the longest last valid ticks fit the narrowest cards, which keep their size" {
  waits = List.filled_by(14, i => "{i + 1}-{i + 2}-99").join(".")
  tab = open_score("{wide_score}0-1-4-6.{waits}")
  height = tab.bounding_box("Pat 1").height
  set_minimum(tab, "Strike 1 → Pat 1: 4–6", 7)
  expect cards(tab).last() == "Splash 4 was tick 1390"
  card = tab.bounding_box("Pat 1")
  expect tab.bounding_boxes(css(".action small")).all(tick => tick.width <= card.width)
  expect card.height == height
}

test "a drag that's dropped on the panel beside a wide board draws nothing" {
  tab = open_score(wide_score)
  tab.hover("Add a wait after Pat 1")
  tab.pointer_down()
  for x in [60.0, 100.0] { tab.point_at(css(".verdict"), x, 500.0) }
  tab.pointer_up()
  expect wait_count(tab) == 0
}

test "a drag that's dropped on the strip under a tall board draws nothing" {
  tab = open_score("s1.p1_0-0-1n{".0-0-1n".repeat(19)}")
  tab.resize(1280, 500)
  tab.click("Strike 1")
  tab.hover("Add a wait after Strike 1")
  tab.pointer_down()
  for x in [470.0, 480.0] { tab.point_at(css(".strip"), x, 20.0) }
  tab.pointer_up()
  expect wait_count(tab) == 20
}

test "a drop counts just inside each edge of the visible board, and not just outside it" {
  tab = open_score(wide_score)
  scroller = css(".board-scroll")
  tab.scroll_by(scroller, each(0.0, 100.0, 1000.0), 0.0)
  (frame, board) = (tab.bounding_box(scroller), tab.bounding_box(css(".board")))
  inset = each(10.0, -10.0)
  (x, y) = each(
    (inset, board.height / 2.0),
    (frame.width - inset, board.height / 2.0),
    (100.0, inset),
    (100.0, board.height - inset),
  )
  tab.hover("Add a wait after Splash 2")
  tab.pointer_down()
  for nudge in [1.0, 0.0] { tab.point_at(scroller, x + nudge, y + board.y - frame.y) }
  tab.pointer_up()
  expect wait_count(tab) == if inset > 0.0 { 1 } else { 0 }
}

test "a card is pinned and unpinned by pointer or keyboard, and each is a step for Undo" {
  tab = open_score(each("s1.p1.c1_0-1-4", wide_score))
  before = cards(tab)
  key = each("", "space", "enter")
  for card in ["Pat 1", "Strike 1", "Pat 1"] {
    if key == "" { tab.click("Pin {card}") } else { tab.press_in("Pin {card}", key) }
  }

  expect pinned_cards(tab) == ["Strike 1"] and cards(tab) == before
  expect tab.attribute("Pin Strike 1", "aria-pressed") == "true"
  expect tab.attribute("Pin Pat 1", "aria-pressed") == "false"
  tab.click("Undo")
  expect pinned_cards(tab) == ["Strike 1", "Pat 1"]
  tab.click("Undo")
  expect pinned_cards(tab) == ["Pat 1"]
}

test "a pinned card can still be dragged, and its pin goes with it" {
  tab = open_tab("/")
  tab.click("Pin Splash 1")
  tab.drag("Splash 1", "Strike 1")
  expect cards(tab)[0] == "Splash 1 tick 0" and pinned_cards(tab) == ["Splash 1"]
}
