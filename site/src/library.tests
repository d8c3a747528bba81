import test_tabs { css, open_tab }
import ./helpers { cards, choose, enter_ticks, move }

with test_tabs

test "a recipe brings its tempo, and undo brings back the work that it replaced" {
  tab = open_tab("/")
  tab.click("Add Counter")
  before = cards(tab)
  choose(tab, "Rhythms", "Nara express")
  expect tab.texts(css(".pace")) == ["270 blows a minute"]
  expect tab.texts(css(".note h2")) == ["Nara express"]
  tab.click("Undo")
  expect cards(tab) == before and tab.texts(css(".note h2")) == ["Pound, turn and pound"]
}

test "a puzzle is solved by moving cards, and leads to the next" {
  tab = open_tab("/")
  choose(tab, "Puzzles", "Take turns")
  move(tab, "Counter 1", -1)
  expect tab.is_visible("Reach 12 ticks, only by moving the cards.")
  move(tab, "Pat 1", -2)
  expect tab.is_visible("Solved! No order beats 12 ticks.")
  tab.click("Next puzzle")
  expect tab.texts(css(".note h2")) == ["Let it soak"]
}

test "a pin doesn't alter a puzzle" {
  tab = open_tab("/")
  choose(tab, "Puzzles", "Take turns")
  tab.click("Pin Pat 1")
  move(tab, "Counter 1", -1)
  expect tab.is_visible("Reach 12 ticks, only by moving the cards.")
  move(tab, "Pat 1", -2)
  expect tab.is_visible("Solved! No order beats 12 ticks.")
}

test "a puzzle can't be won by loosening its waits" {
  tab = open_tab("/")
  choose(tab, "Puzzles", "Let it soak")
  tab.click("Try 8 for Splash 1 → Strike 2")
  expect tab.is_visible("It only counts with its own cards and waits.")
  tab.click("Start over")
  expect tab.is_visible("Reach 13 ticks, only by moving the cards.")
}

test "a puzzle counts again once a wait that was removed is drawn back" {
  tab = open_tab("/")
  choose(tab, "Puzzles", "Let it soak")
  tab.click("Wait Splash 1 → Strike 2: 9+")
  tab.click("Remove")
  tab.click("Add a wait after Splash 1")
  tab.click("Strike 2")
  enter_ticks(tab, "minimum", 9)
  expect tab.texts(css(".progress p")) == ["Reach 13 ticks, only by moving the cards."]
}
