import test_tabs { css, open_tab }
import ./helpers { cards }

with test_tabs

test "an action is added after the selected one, and makes room for itself" {
  tab = open_tab("/")
  tab.click("Strike 2")
  tab.click("Add Pat")
  expect cards(tab)[3..] == ["Strike 2 tick 8", "Pat 2 tick 10", "Splash 1 tick 12"]
  expect tab.texts(css(".inspector h3")) == ["Pat 2"]
}

test "removing an action takes its waits away" {
  tab = open_tab("/")
  tab.click("Pat 1")
  tab.click("Remove")
  expect cards(tab) == ["Strike 1 tick 0", "Call 1 tick 3", "Strike 2 tick 6", "Splash 1 tick 9"]
  expect tab.count(css(".arc:not(.spacing)")) == 3
}

test "the board can be emptied and filled" {
  tab = open_tab("/")
  for name in ["Strike 1", "Pat 1", "Call 1", "Strike 2", "Splash 1"] {
    tab.click(name)
    tab.click("Remove")
  }

  expect tab.has_text(css(".bare"), "The mortar is waiting.")
  for _ in 0..16 { tab.click("Add Pat") }
  expect cards(tab).last() == "Pat 16 tick 30"
  expect tab.is_disabled("Add Strike") and tab.is_visible("Full at 16")
}

test "a card is moved by the keys" {
  tab = open_tab("/")
  tab.press_in("Move Splash 1", "space")
  tab.press("left")
  tab.press("space")
  expect cards(tab)[2..] == ["Call 1 tick 6", "Splash 1 tick 6", "Strike 2 tick 9"]
}

test "a card is moved by dragging it" {
  tab = open_tab("/")
  tab.drag("Splash 1", "Strike 1")
  expect cards(tab)[..2] == ["Splash 1 tick 0", "Strike 1 tick 5"]
}
