import test_tabs { css, open_blank_tab, open_tab, role }
import ./helpers { cards, choose, earlier_scores, pinned_cards, set_minimum }

with test_tabs

test "a reload keeps the tempo, a contradiction, and the last valid rhythm behind it" {
  tab = open_tab("/")
  tab.type("Ticks a second", "20")
  tab.click("Try 4 for Splash 1 → Strike 1")
  set_minimum(tab, "Call 1 → Strike 2: 2–3", 7)
  tab.reload()
  expect tab.is_visible("Wait Call 1 → Strike 2: 7–3")
  expect tab.texts(css(".period")) == ["15"]
  expect tab.texts(css(".pace")) == ["Last valid: 160 blows a minute"]
  expect tab.texts(css(".note h2")) == ["Pound, turn and pound"]
}

test "a damaged save gives way to the first score" {
  tab = open_blank_tab()
  tab.store(:local, "score", each("nonsense", `{"draft":"s1_0-9-1","last_valid":"_"}`))
  tab.visit("/")
  expect tab.texts(css(".period")) == ["16"]
}

// The page wrote these in January 2027, after a pat was added to the first score, a link was
// opened, and its cards were pinned and given another kind.
const stored_in_2027 = [
  ("link/0/s1.k1.p1_0-1-2-3", ""),
  ("tempo", "20"),
  (
    "score",
    `{"draft":"s1.s2.p1f_0-1-2-3","last_valid":"s1.k1.p1_0-1-2-3","earlier":[{"draft":"s1.p1.c1.s2.w1.p2_0-1-4.1-3-4.2-3-2-3.3-4-3.4-0-5n","recipe":"classic"}],"roll":{"ids":[[{"kind":"strike","number":2},{"first_name":{"kind":"counter","number":1},"since":0}],[{"kind":"counter","number":1},{"first_name":{"kind":"counter","number":1},"since":1}]],"changes":1},"last_valid_roll":{"ids":[],"changes":0},"links":["0/s1.k1.p1_0-1-2-3"]}`,
  ),
]

test "what an older page stored opens as it was left" {
  tab = open_blank_tab()
  for (key, text) in stored_in_2027 { tab.store(:local, key, text) }
  tab.visit("/")
  expect cards(tab) == ["Strike 1 was tick 0", "Strike 2 was tick 2", "Pat 1 was tick 4"]
  expect pinned_cards(tab) == ["Pat 1"] and tab.value("Ticks a second") == "20"
  expect tab.is_visible("Until they're mended, the team keeps its last rhythm, of 6 ticks.")
  expect earlier_scores(tab) == ["Earlier score 1: 6 cards, 5 waits"]
}

test "a save counts as damaged just when its roll takes two names for the same card" {
  (since, period) = each((0, "16"), (1, "6"))
  pat = `{"kind":"pat","number":1}`
  ids = `[[{"kind":"strike","number":1},{"first_name":` + "{pat},\"since\":{since}}]]"
  tab = open_blank_tab()
  roll = `{"changes":1,"ids":` + "{ids}}"
  tab.store(:local, "score", `{"draft":"s1.p1_","last_valid":"s1.p1_","roll":` + "{roll}}")
  tab.visit("/")
  expect tab.texts(css(".period")) == [period]
}

test "the page goes on working when nothing can be saved" {
  tab = open_tab("/")
  tab.set_storage_full(true)
  tab.click("Try 4 for Splash 1 → Strike 1")
  tab.type("Ticks a second", "20")
  expect tab.texts(css(".pace")) == ["160 blows a minute"]
}

test "a save loads if it has no earlier scores, or a damaged one" {
  tab = open_blank_tab()
  rest = each(`}`, `,"earlier":[{"draft":"nonsense"}]}`)
  tab.store(:local, "score", `{"draft":"s1_","last_valid":"s1_"` + rest)
  tab.visit("/")
  tab.click("Rhythms")
  expect cards(tab) == ["Strike 1 tick 0"] and tab.count(role(:menuitem)) == 5
}

test "pins are kept by a reload, another tab and an earlier score" {
  (tab, other) = (open_tab("/"), open_tab("/"))
  tab.click("Pin Call 1")
  tab.reload()
  expect pinned_cards(tab) == ["Call 1"] and pinned_cards(other) == ["Call 1"]
  choose(tab, "Rhythms", "Pound, turn and pound")
  expect pinned_cards(tab) == []
  choose(tab, "Rhythms", "Earlier score 1: 5 cards, 5 waits")
  expect pinned_cards(tab) == ["Call 1"]
}
