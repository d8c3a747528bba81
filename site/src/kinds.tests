// Giving a card another kind.
import test_tabs { BrowserTab, css, open_tab, wait }
import ./fake_speaker { FakeSpeaker, heard, start_team, test_tempo, times_of, wait_ticks }
import ./helpers {
  cards, choose, full_score, open_score, pick_kind, pinned_cards, set_minimum, slow_pat, tab_to,
  warnings,
}
import ./sounds { Sound }
import ./speaker { Speaker }

with test_tabs

fn marked_kinds(tab: BrowserTab) -> List<Text> { tab.texts(css(".kinds [aria-pressed=true]")) }

test "a card that's given another kind keeps its place, its pin and its waits" {
  tab = open_tab("/")
  tab.click("Pin Strike 2")
  tab.click("Strike 2")
  expect tab.texts(css(".kinds button")) == ["Strike", "Counter", "Pat", "Splash", "Call"]
  expect marked_kinds(tab) == ["Strike"]
  tab.click("Counter")
  changed: List<Text> = [
    "Strike 1 tick 0", "Pat 1 tick 4", "Call 1 tick 5", "Counter 1 tick 8", "Splash 1 tick 11",
  ]
  expect cards(tab) == changed and tab.texts(css(".period")) == ["16"]
  expect pinned_cards(tab) == ["Counter 1"] and marked_kinds(tab) == ["Counter"]
  expect tab.texts(css(".action[aria-pressed=true] strong")) == ["Counter 1"]
  expect tab.is_focused("Counter")

  tab.click("Undo")
  expect cards(tab)[3] == "Strike 2 tick 8" and pinned_cards(tab) == ["Strike 2"]
  tab.click("Redo")
  tab.reload()
  expect cards(tab) == changed
  tab.click("Copy link")
  expect (tab.copied() else "").ends_with(
    "?score=s1.p1.c1.k1f.w1_0-1-4.1-3-4.2-3-2-3.3-4-3.4-0-5n&tempo=12"
  )
}

test "a card takes the lowest free number of its new kind, and its own kind does nothing" {
  tab = open_score("s1.p1.p3.w1_")
  tab.reload()
  pick_kind(tab, "Pat 3", "Pat")
  expect tab.texts(css(".period")) == ["9"] and tab.is_disabled("Undo")
  pick_kind(tab, "Splash 1", "Pat")
  expect tab.texts(css(".action strong")) == ["Strike 1", "Pat 1", "Pat 3", "Pat 2"]
  expect tab.texts(css(".period")) == ["8"]
  tab.click("Undo")
  pick_kind(tab, "Pat 1", "Call")
  expect cards(tab) == ["Strike 1 tick 0", "Call 1 tick 0", "Pat 3 tick 2", "Splash 1 tick 4"]
  expect tab.texts(css(".period")) == ["7"]
  tab.click("Call")
  tab.click("Undo")
  expect cards(tab)[1] == "Pat 1 tick 2" and tab.is_disabled("Undo")
}

test "a change of kind can make a contradiction, and mend it" {
  tab = open_score("s1.k1.p1_0-1-2-3")
  pick_kind(tab, "Counter 1", "Strike")
  expect tab.texts(css(".action strong")) == ["Strike 1", "Strike 2", "Pat 1"]
  expect tab.texts(css(".conclusion"))
    == ["This needs at least 6 ticks, but allows at most 3 ticks."]
  expect tab.is_visible("Until they're mended, the team keeps its last rhythm, of 6 ticks.")
  tab.click("Counter")
  expect cards(tab) == ["Strike 1 tick 0", "Counter 1 tick 2", "Pat 1 tick 4"]
}

test "a card of a full score is given another kind by the keys alone" {
  key = each("enter", "space")
  tab = open_score(full_score)
  expect tab.texts(css(".period")) == ["56"]
  for control in ["Pat 8", "Call"] {
    tab_to(tab, control)
    tab.press(key)
  }

  expect tab.texts(css(".action strong"))[14..] == ["Pat 7", "Call 1"]
  expect tab.texts(css(".period")) == ["54"] and tab.is_focused("Call")
  tab.press("ctrl+z")
  expect cards(tab)[15] == "Pat 8 tick 54"
}

test "the kinds and Remove are all in view at once, and the page doesn't scroll sideways" {
  width = each(390, 1280)
  tab = open_score(full_score)
  tab.resize(width, 800)
  tab.click("Dismiss")
  tab.click("Pat 8")
  for kind in ["Call", "Counter"] {
    tab.click(kind)
    (strip, boxes) = (tab.bounding_box(css(".strip")), tab.bounding_boxes(css(".strip button")))
    expect boxes.size == 6 and not tab.overflows_horizontally(css("html"))
    for box in boxes {
      expect 0.0 <= strip.x <= box.x and box.x + box.width <= strip.x + strip.width <= F64(width)
      expect 0.0 <= box.y <= 800.5 - box.height and boxes.count(other => other.overlaps(box)) == 1
    }

    expect not tab.overflows_horizontally(css(".kinds .kind-counter"))
  }
}

test "the kinds hold still as they're tried, even with the card scrolled out of sight" {
  (width, height) = each((390, 200), (390, 800), (1280, 800))
  tab = open_tab("/")
  tab.resize(width, height)
  pick_kind(tab, "Strike 2", "Strike")
  before = tab.bounding_boxes(css(".kinds button"))
  expect (tab.bounding_box("Strike 2").y < 0.0) == (height == 200)
  for kind in ["Counter", "Call", "Strike"] {
    tab.click(kind)
    wait(500ms)
    expect tab.bounding_boxes(css(".kinds button")) == before
  }
}

test "a puzzle doesn't count while one of its cards has another kind" {
  tab = open_tab("/")
  choose(tab, "Puzzles", "Take turns")
  expect tab.texts(css(".period")) == ["20"]
  pick_kind(tab, "Pat 2", "Splash")
  expect tab.texts(css(".period")) == ["21"]
  expect tab.texts(css(".progress p")) == ["It only counts with its own cards and waits."]
  tab.click("Pat")
  expect cards(tab)[5] == "Pat 2 tick 18"
  expect tab.texts(css(".progress p")) == ["Reach 12 ticks, only by moving the cards."]
}

test "a card's new kind is heard from the next cycle" with Speaker = FakeSpeaker {} {
  tab = start_team("s1.s2.p1_")
  wait_ticks(1)
  pick_kind(tab, "Strike 2", "Counter")
  expect tab.texts(css(".pace")) == ["Starts with the next cycle"]
  wait_ticks(21)
  expect times_of(:strike) == [0.0, 6.0, 12.0, 18.0] and times_of(:counter) == [14.0, 20.0]
  expect times_of(:pat) == [8.0, 16.0, 22.0]
}

test "a wait that has begun holds when its card is given another kind, in this tab or another"
    with Speaker = FakeSpeaker {} {
  set_time_limit(120s)
  tab = start_team(slow_pat)
  editing = if each(false, true) { open_tab("/") } else { tab }
  pick_kind(editing, "Pat 1", "Splash")
  set_minimum(editing, "Strike 1 → Splash 1: 20+", 2)
  wait_ticks(40)
  expect times_of(:shout(:yoisho)) == [20.0, 40.0] and times_of(:splash) == [40.0]
}

test "a change of kind alone cuts no wait short, and nor does undoing it"
    with Speaker = FakeSpeaker {} {
  // The second card is on tick 2 as a pat, and on 0 as a call. Its next turn is 20 ticks later.
  is_undo = each(false, true)
  tab = open_score("{if is_undo { "s1.c1" } else { "s1.p1" }}_1-1-20n", tempo: test_tempo)
  if is_undo { pick_kind(tab, "Call 1", "Pat") }
  tab.click("Start pounding")
  wait(550ms)
  if is_undo { tab.click("Undo") } else { pick_kind(tab, "Pat 1", "Call") }
  wait_ticks(22)
  expect heard() == [(Sound.strike, 0.0), (:pat, 2.0), (:strike, 22.0), (:shout(:yoisho), 22.0)]
}

test "a wait that a change of kind makes run over is named" with Speaker = FakeSpeaker {} {
  tab = start_team("s1.c1_1-1-12-12n")
  pick_kind(tab, "Call 1", "Pat")
  wait_ticks(14)
  expect times_of(:shout(:yoisho)) == [0.0] and times_of(:pat) == [14.0]
  expect warnings(tab) == ["Call 1 → Pat 1 ran 2 ticks over its maximum as the rhythm changed."]
}

test "a card lights up as its old turn is played, and not the one that has its old name"
    with Speaker = FakeSpeaker {} {
  tab = start_team("s1.p1.c1_0-1-6.1-2-6")
  pick_kind(tab, "Pat 1", "Splash")
  pick_kind(tab, "Call 1", "Pat")
  wait_ticks(6)
  expect tab.texts(css(".sounding strong")) == ["Splash 1"]
}
