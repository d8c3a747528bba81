import test_tabs { BrowserTab, css, open_tab }
import ./helpers { choose, set_minimum }

with test_tabs

// The last valid rhythm behind this contradiction is a cycle of 9.
fn open_contradiction() -> BrowserTab {
  tab = open_tab("/?score=s1.p1_0-1-4-6.1-0-5n&tempo=12")
  set_minimum(tab, "Strike 1 → Pat 1: 4–6", 7)
  tab
}

test "undo brings back a contradiction with the rhythm that it had, and saves both" {
  tab = open_contradiction()
  choose(tab, "Rhythms", "An empty mortar")
  tab.click("Undo")
  if each(false, true) { tab.reload() }
  expect tab.is_visible("Wait Strike 1 → Pat 1: 7–6") and tab.texts(css(".period")) == ["9"]
}

test "undoing a mend takes its rhythm away too, and redo brings it back" {
  tab = open_contradiction()
  set_minimum(tab, "Strike 1 → Pat 1: 7–6", 6)
  expect tab.texts(css(".period")) == ["11"]
  tab.click("Undo")
  expect tab.is_visible("Wait Strike 1 → Pat 1: 7–6") and tab.texts(css(".period")) == ["9"]
  tab.click("Redo")
  expect tab.is_visible("Wait Strike 1 → Pat 1: =6") and tab.texts(css(".period")) == ["11"]
}
