import test_tabs { css, open_tab }
import ./helpers { cards }

with test_tabs

test "undo brings back a card with its waits, and redo takes them away again" {
  tab = open_tab("/")
  before = cards(tab)
  expect tab.is_disabled("Undo") and tab.is_disabled("Redo")
  tab.click("Pat 1")
  tab.press(each("delete", "backspace"))
  after = cards(tab)
  tab.press("ctrl+z")
  expect cards(tab) == before and tab.is_disabled("Undo")
  tab.click("Redo")
  expect cards(tab) == after and after.size == 4
}

test "undo lets go of a selection that may be gone" {
  tab = open_tab("/")
  tab.click("Add Counter")
  tab.click("Add a wait after Counter 1")
  tab.click("Undo")
  tab.click("Pat 1")
  expect tab.texts(css(".strip h3")) == ["Pat 1"] and tab.count(css(".arc")) == 5
}

test "retyping the same number isn't a step to undo, and Delete in a field stays there" {
  tab = open_tab("/")
  tab.click("Wait Strike 1 → Pat 1: 4+")
  tab.type("The minimum in ticks", "04")
  tab.press("enter")
  tab.press("delete")
  expect tab.is_disabled("Undo") and tab.is_visible("Wait Strike 1 → Pat 1: 4+")
}

test "the keys start the team and open the help" {
  tab = open_tab("/")
  tab.press("p")
  expect tab.is_visible("Stop")
  tab.press("?")
  expect tab.has_text(css("dialog"), "Splash. In the mortar for 3 ticks.")
  expect tab.has_text(css("dialog"), "With up to 8 unpinned cards, the search runs to the end.")
  expect tab.has_text(css("dialog"), "select the card and pick a kind in the strip under the board")
  tab.click("Got it")
  expect tab.count(css("dialog")) == 0
}
