import test_tabs { BrowserTab, css, open_tab }
import ./saved
import ./helpers { cards, choose, enter_ticks, open_score, pick_kind, set_minimum }

with test_tabs

// The last valid rhythm behind this contradiction is a cycle of 9.
fn open_contradiction() -> BrowserTab {
  tab = open_score("s1.p1_0-1-4-6.1-0-5n")
  set_minimum(tab, "Strike 1 → Pat 1: 4–6", 7)
  tab
}

test "undo brings back a contradiction with the rhythm that it had, and saves both" {
  tab = open_contradiction()
  choose(tab, "Rhythms", "An empty mortar")
  tab.click("Undo")
  if each(false, true) { tab.reload() }
  expect tab.is_visible("Wait Strike 1 → Pat 1: 7–6") and tab.texts(css(".period")) == ["9"]
}

test "during a contradiction, the cards of the last valid rhythm say where they were" {
  tab = open_contradiction()
  expect cards(tab) == ["Strike 1 was tick 0", "Pat 1 was tick 4"]
  choose(tab, "Rhythms", "An empty mortar")
  tab.click("Undo")
  tab.reload()
  tab.click("Add Call")
  expect cards(tab) == ["Strike 1 was tick 0", "Pat 1 was tick 4", "Call 1 tick ?"]
  expect tab.attribute("Pat 1", "aria-description") == "was tick 4"
}

test "a card of a new kind says where it was, and one that takes its old name doesn't" {
  tab = open_score("s1.k1.p1_0-1-2-3")
  other = open_tab("/")
  pick_kind(tab, "Counter 1", "Strike")
  expect cards(tab) == ["Strike 1 was tick 0", "Strike 2 was tick 2", "Pat 1 was tick 4"]
  pick_kind(tab, "Pat 1", "Counter")
  tab.click("Add Pat")
  for key in ["ctrl+z", "ctrl+z", "ctrl+shift+z", "ctrl+shift+z"] { tab.press(key) }
  if each(false, true) { tab.reload() }
  expect cards(tab)
    == ["Strike 1 was tick 0", "Strike 2 was tick 2", "Counter 1 was tick 4", "Pat 1 tick ?"]
  expect cards(other) == cards(tab)
}

test "undoing a mend takes its rhythm away too, and redo brings it back" {
  tab = open_contradiction()
  set_minimum(tab, "Strike 1 → Pat 1: 7–6", 6)
  expect tab.texts(css(".period")) == ["11"]
  tab.click("Undo")
  expect tab.is_visible("Wait Strike 1 → Pat 1: 7–6") and tab.texts(css(".period")) == ["9"]
  tab.click("Redo")
  expect tab.is_visible("Wait Strike 1 → Pat 1: =6") and tab.texts(css(".period")) == ["11"]
}

// Two of the minimums are valid, and the last is a contradiction.
type Minimum = Int where 5 <= it <= 7
type Deed = set(Minimum) | add_call | open_empty | open_contradictory | undo | redo

// The score and its rhythm, as they're shown and as they're saved.
fn snapshot(tab: BrowserTab) -> (List<Text>, Text, Text) {
  save = saved.read(tab.stored(:local, "score") else "") else panic("nothing is saved")
  (tab.texts(css(".action, .arc-label, .wheel, .verdict, .note")), save.draft, save.last_valid)
}

test "undo and redo give back exactly what was there, whatever came between" (deeds: [Deed; 5]) {
  set_time_limit(120s)
  tab = open_contradiction()
  first_wait = css(`[aria-label^="Wait Strike 1 → Pat 1"]`)
  var versions = List.filled(1, snapshot(tab)), at = 0
  for deed in deeds {
    match deed {
      :set(least) => if tab.count(first_wait) > 0 {
        tab.click(first_wait)
        enter_ticks(tab, "minimum", least)
      }
      :add_call => tab.click("Add Call")
      :open_empty => choose(tab, "Rhythms", "An empty mortar")
      :open_contradictory => choose(tab, "Puzzles", "The quarrel")
      :undo => if at > 0 {
        tab.click("Undo")
        at -= 1
      }
      :redo => if at < versions.size - 1 {
        tab.click("Redo")
        at += 1
      }
    }

    if deed is not (:undo | :redo) and snapshot(tab) != versions[at] {
      at += 1
      versions = versions[..at] + [snapshot(tab)]
    }

    expect snapshot(tab) == versions[at]
  }

  for version in reverse versions[..at] {
    tab.click("Undo")
    expect snapshot(tab) == version
  }

  for version in versions[1..] {
    tab.click("Redo")
    expect snapshot(tab) == version
  }
}
