import test_tabs { BrowserTab, css, open_tab }
import ./helpers { cards, move, open_score }

with test_tabs

test "an action is added after the selected one, and makes room for itself" {
  tab = open_tab("/")
  tab.click("Strike 2")
  tab.click("Add Pat")
  expect cards(tab)[3..] == ["Strike 2 tick 8", "Pat 2 tick 10", "Splash 1 tick 12"]
  expect tab.texts(css(".strip h3")) == ["Pat 2"]
}

test "removing an action takes its waits away" {
  tab = open_tab("/")
  tab.click("Pat 1")
  tab.click("Remove")
  expect cards(tab) == ["Strike 1 tick 0", "Call 1 tick 3", "Strike 2 tick 6", "Splash 1 tick 9"]
  expect tab.count(css(".arc:not(.spacing)")) == 3
}

test "the board can be emptied and filled" {
  tab = open_tab("/")
  for name in ["Strike 1", "Pat 1", "Call 1", "Strike 2", "Splash 1"] {
    tab.click(name)
    tab.click("Remove")
  }

  expect tab.has_text(css(".bare"), "The mortar is waiting.")
  for _ in 0..16 { tab.click("Add Pat") }
  expect cards(tab).last() == "Pat 16 tick 30"
  expect tab.is_disabled("Add Strike") and tab.is_visible("Full at 16")
}

test "a card is moved by the keys" {
  tab = open_tab("/")
  tab.press_in("Move Splash 1", "space")
  tab.press("left")
  tab.press("space")
  expect cards(tab)[2..] == ["Call 1 tick 6", "Splash 1 tick 6", "Strike 2 tick 9"]
}

test "a card is moved by dragging it" {
  tab = open_tab("/")
  tab.drag("Splash 1", "Strike 1")
  expect cards(tab)[..2] == ["Splash 1 tick 0", "Strike 1 tick 5"]
}

fn skip_notices(tab: BrowserTab) -> List<Text> {
  tab.texts(css(".toast", showing: "a turn")).map(text => text.replace(" ×", ""))
}

test "a move that stops a wait from skipping a turn says so, and can be undone" {
  tab = open_score("s1.p1_0-1-20n")
  expect tab.texts(css(".period")) == ["11"]
  if each(true, false) { move(tab, "Pat 1", -1) } else { tab.drag("Pat 1", "Strike 1") }
  expect tab.texts(css(".period")) == ["22"]
  expect skip_notices(tab) == ["Strike 1 → Pat 1 no longer skips a turn. Undo takes the move back."]
  tab.click("Undo")
  expect tab.texts(css(".period")) == ["11"]
}

test "one notice names all the waits that a move stops from skipping a turn" {
  tab = open_score("s1.p1.c1_0-1-20n.0-2-20n")
  expect tab.texts(css(".period")) == ["11"]
  move(tab, "Strike 1", 2)
  expect tab.texts(css(".period")) == ["22"]
  expect skip_notices(tab)
    == ["Strike 1 → Pat 1, Strike 1 → Call 1 no longer skip a turn. Undo takes the move back."]
}

test "a move that only changes where the loop is cut names no wait" {
  tab = open_tab("/")
  move(tab, "Splash 1", -4)
  expect cards(tab)[0] == "Splash 1 tick 0" and tab.count(css(".toast")) == 0
}

test "every move names just the waits that skipped a turn and whose cards swapped sides" {
  (from, to) = (each(0..4), each(0..4))
  names = ["Strike 1", "Pat 1", "Call 1", "Splash 1"]
  skipping = [(0, 1), (0, 2), (1, 3), (2, 3)]

  // One of those is drawn twice. The others are for a card's next turn, or look back within a
  // cycle.
  waits =
    skipping.map(((a, b)) => "{a}-{b}-1n").join(".") + ".0-1-2n.1-2-0.0-3-1.3-0-1n.2-2-1n.2-1-0"
  tab = open_score("s1.p1.c1.w1_{waits}")
  move(tab, names[from], to - from)

  order = tab.texts(css(".action strong"))
  expect order[to] == names[from]
  lost = skipping
    .filter(((a, b)) => order.find(names[b]).map(at => order[at..].has(names[a])) == true)
    .map(((a, b)) => "{names[a]} → {names[b]}")
  expect skip_notices(tab).size == min(lost.size, 1)
  for notice in skip_notices(tab) {
    expect notice.words().list().count(word => word == "→") == lost.size
    expect lost.all(route => notice.contains(route)) and notice.contains("Undo")
  }
}
