import test_tabs { becomes_true, css, open_tab }
import ./helpers { open_score, set_minimum, wide_score }

with test_tabs

test "the limiting chain is listed, and adds up to the cycle" {
  tab = open_tab("/")
  expect tab.texts(css(".verdict h2")) == ["Why 16 ticks, and no fewer?"]
  expect tab.texts(css(".route"))
    == ["Strike 1 → Pat 1", "Pat 1 → Strike 2", "Strike 2 → Splash 1", "Splash 1 → Strike 1"]
  expect tab.texts(css(".amount")) == ["≥ 4", "≥ 4", "≥ 3", "≥ 5"]
  expect tab.texts(css(".steps small")).last() == "Your minimum (next cycle)"
  expect tab.texts(css(".conclusion"))
    == ["4 + 4 + 3 + 5 = 16 ticks, so a cycle takes at least 16."]
}

test "a contradiction is listed, and lit on the board" {
  tab = open_tab("/")
  tab.click("Add a wait after Strike 1")
  tab.click("Strike 2")
  tab.type("The minimum in ticks", "0")
  tab.click("At most")
  tab.click("Lower the maximum")
  expect tab.texts(css(".verdict h2")) == ["These waits can't all hold"]
  expect tab.is_visible("Until they're mended, the team keeps its last rhythm, of 16 ticks.")
  expect tab.texts(css(".amount")) == ["≥ 4", "≥ 4", "≤ 7"]
  expect tab.texts(css(".in-chain")) == ["4+", "4+", "0–7"]
}

test "loosening the chain speeds the team up, until another chain takes over" {
  tab = open_tab("/")
  tab.click("Try 4 for Splash 1 → Strike 1")
  expect tab.texts(css(".verdict h2")) == ["Why 15 ticks, and no fewer?"]
  tab.click("Try 3 for Splash 1 → Strike 1")
  tab.click("Try 3 for Strike 1 → Pat 1")
  tab.click("Try 2 for Strike 2 → Splash 1")
  expect tab.texts(css(".verdict h2")) == ["Why 13 ticks, and no fewer?"]
  expect tab.texts(css(".steps small")).last() == "The mallet has to go up again (next cycle)"
}

test "a contradiction is mended with one click" {
  tab = open_tab("/")
  set_minimum(tab, "Call 1 → Strike 2: 2–3", 7)
  expect tab.texts(css(".steps button")) == ["Make it 3", "Make it 7"]
  tab.click("Make it 7 for Call 1 → Strike 2")
  expect tab.texts(css(".verdict h2")) == ["Why 19 ticks, and no fewer?"]
}

test "a cycle that has to be both long and short is listed as two chains" {
  tab = open_score("s1_0-0-0-5n")
  expect tab.texts(css(".steps small"))
    == ["The mallet has to go up again (next cycle)", "Your maximum (next cycle)"]
  expect tab.texts(css(".conclusion"))
    == ["A cycle takes at least 6 ticks.", "A cycle takes at most 5 ticks."]
}

test "both chains of a contradiction are lit and listed, and the wait outside them isn't" {
  tab = open_score("s1.p1.c1_0-1-7.1-2-1.2-2-0-8n")
  expect tab.texts(css(".route")) == ["Strike 1 → Pat 1", "Pat 1 → Strike 1", "Call 1 → Call 1"]
  expect tab.texts(css(".amount")) == ["≥ 7", "≥ 2", "≤ 8"]
  expect tab.texts(css(".above .in-chain")) == ["7+"]
  expect tab.texts(css(".below .in-chain")) == ["0–8", "2+"]
  expect tab.texts(css(".arc.spacing")) == ["2+"]
  expect tab.texts(css(".arc:not(.in-chain)")) == ["1+"]
}

test "the keyboard can scroll a long chain to its sum, though it has no buttons" {
  tab = open_score(wide_score)
  tab.press_in("Find a faster order", "tab")
  tab.press("end")
  expect becomes_true(
    5s,
    () => tab.bounding_box(css(".conclusion")).overlaps(tab.bounding_box(css(".verdict"))),
  )
}
