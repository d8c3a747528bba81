import test_tabs { BrowserTab, css, open_tab, wait }
import ./helpers {
  cards, choose, copy_query, full_score, lies_within, open_score, pick_kind, pinned_cards, report,
  run_search, set_minimum,
}

with test_tabs

const none_is_faster = "No allowed order is faster"
const none_beats_offer = "No allowed order is faster than that"

test "the first rhythm is offered its fastest order, which is one step for Undo" {
  tab = open_tab("/")
  before = cards(tab)
  expect run_search(tab) == [
    "From 16 ticks to 12, in 2 drags.",
    "Strike 1",
    "Call 1",
    "Splash 1",
    "Strike 2",
    "Pat 1",
    none_beats_offer,
  ]
  expect cards(tab) == before and tab.is_disabled("Undo")
  tab.click("Use it")
  expect cards(tab)
    == ["Strike 1 tick 0", "Call 1 tick 3", "Splash 1 tick 3", "Strike 2 tick 6", "Pat 1 tick 8"]
  expect tab.texts(css(".period")) == ["12"] and report(tab) == []
  expect run_search(tab) == [none_is_faster] and not tab.is_visible("Use it")
  tab.click("Undo")
  expect cards(tab) == before and tab.texts(css(".period")) == ["16"] and tab.is_disabled("Undo")
}

test "a change of kind withdraws an offer, and a new search has the new card" {
  tab = open_tab("/")
  offer = run_search(tab)
  pick_kind(tab, "Strike 2", "Strike")
  expect report(tab) == offer and offer.last() == none_beats_offer
  tab.click("Counter")
  expect report(tab) == [] and not tab.is_visible("Use it")
  expect run_search(tab) == [
    "From 16 ticks to 9, in 2 drags.",
    "Strike 1",
    "Call 1",
    "Splash 1",
    "Counter 1",
    "Pat 1",
    none_beats_offer,
  ]
  tab.click("Use it")
  expect run_search(tab) == [none_is_faster]
}

test "an offer can be declined" {
  tab = open_tab("/")
  before = cards(tab)
  _ = run_search(tab)
  tab.click("Keep my order")
  expect report(tab) == [] and not tab.is_visible("Use it")
  expect cards(tab) == before and tab.is_disabled("Undo")
}

test "the search goes round the pins, which a reload and a link keep" {
  tab = open_tab("/")
  tab.click("Pin Strike 1")
  tab.click("Pin Pat 1")
  expect run_search(tab)[..6]
    == ["From 16 ticks to 15, in 1 drag.", "Strike 1", "Pat 1", "Call 1", "Splash 1", "Strike 2"]
  tab.click("Pin Strike 2")
  expect report(tab) == [] and run_search(tab) == [none_is_faster]
  tab.click("Undo")
  tab.reload()
  expect pinned_cards(tab) == ["Strike 1", "Pat 1"]
  query = copy_query(tab)
  friend = open_tab("/?{query}", browser: "friend")
  _ = run_search(friend)
  friend.click("Use it")
  expect pinned_cards(friend) == ["Strike 1", "Pat 1"] and friend.texts(css(".period")) == ["15"]
}

test "a contradiction is offered an order that works" {
  tab = open_score("s1.s2.p1_0-2-2-3")
  expect not tab.is_visible("Find a faster order")
  expect run_search(tab, button: "Find an order that works") == [
    "From a contradiction to 12 ticks, in 1 drag.",
    "Strike 1",
    "Pat 1",
    "Strike 2",
    none_beats_offer,
  ]
}

test "a wait that looks back keeps Next cycle clear, and swaps sides without a notice" {
  tab = open_score("s1.p1_1-0-3")
  tab.click("Dismiss")
  _ = run_search(tab, button: "Find an order that works")
  tab.click("Use it")
  expect cards(tab) == ["Pat 1 tick 0", "Strike 1 tick 3"] and tab.texts(css(".period")) == ["6"]
  tab.click("Wait Pat 1 → Strike 1: 3+")
  expect not tab.is_checked("Next cycle") and tab.count(css(".toast")) == 0
}

test "a contradiction that no allowed order mends is offered nothing" {
  tab = open_score(each("s1.p1_0-1-7-6", "s1.p1_0-1-0-4n"))
  expect run_search(tab, button: "Find an order that works") == ["No allowed order works"]
  expect not tab.is_visible("Use it")
}

test "a search of eight cards finishes" {
  tab = open_score("s1.p1.k1.p2.s2.w1.k2.p3_2-1-4n.6-4-14n.7-5-9n.5-1-9n.3-5-6")
  expect run_search(tab).join(", ")
    == "From 19 ticks to 17, in 2 drags., Strike 1, Pat 1, Counter 1, Splash 1, Strike 2, Counter 2, Pat 3, Pat 2, {none_beats_offer}"
}

test "a search that can rule out next to nothing finishes, among eight pinned cards" {
  set_time_limit(240s)
  tab = open_score("p1.p2.p3.p4.p5.p6.p7.p8.p9f.p10f.p11f.p12f.p13f.p14f.p15f.p16f_")
  expect run_search(tab) == [none_is_faster]
}

test "there's nothing to search with fewer than two cards" {
  tab = open_score(each("_", "s1_", "s1_0-0-3"))
  expect tab.count(css(".search")) == 0
  for _ in 0..2 { tab.click("Add Pat") }
  expect tab.count(css(".search button")) == 1
}

test "a running search shows its best so far, and offers that when it's stopped" {
  tab = open_score(full_score)
  tab.click("Find a faster order")
  expect report(tab) == ["Best so far: 56 ticks"]
  wait(100ms)
  expect report(tab) == ["Best so far: 32 ticks"] and not tab.is_visible("Use it")
  tab.click("Stop searching")
  answer = report(tab)
  expect answer[0].starts_with("From 56 ticks to 32") and answer.last() == "A better one may exist"
  wait(1s)
  expect report(tab) == answer
  tab.click("Use it")
  expect tab.texts(css(".action strong")) == answer[1..17] and tab.texts(css(".period")) == ["32"]
}

test "an offer of sixteen cards is all in view at once, with its button" {
  tab = open_score(full_score)
  tab.resize(1280, 800)
  tab.click("Find a faster order")
  wait(50ms)
  tab.click("Stop searching")
  expect tab.count(css(".offered li")) == 16
  panel = tab.bounding_box(css(".search"))
  expect panel.y >= 0.0 and panel.y + panel.height <= 800.0 and panel.x + panel.width <= 1280.0
  for box in tab.bounding_boxes(css(".offered li")) + [tab.bounding_box("Use it")] {
    expect lies_within(box, panel)
  }
}

test "a search that's stopped with nothing doesn't say that there's nothing" {
  (waits, button, progress, wanted) = each(
    ("", "Find a faster order", "56 ticks", "a faster order"),
    ("0-8-2-3", "Find an order that works", "none yet", "an order that works"),
  )
  tab = open_score(full_score + waits)
  tab.click(button)
  expect report(tab) == ["Best so far: {progress}"]
  tab.click("Stop searching")
  expect report(tab) == ["The search ended without finding {wanted}.", "A better one may exist"]
}

// Starts a search, and leaves it either running or with an offer.
fn searching(is_over: Bool) -> BrowserTab {
  tab = open_score("{full_score}0-1-6")
  tab.click("Pin Pat 1")
  tab.click("Find a faster order")
  wait(20ms)
  if is_over { tab.click("Stop searching") }
  expect report(tab) != []
  tab
}

test "any change to the score ends the search, and Undo doesn't bring its answer back" {
  tab = searching(each(false, true))
  match each("wait", "pin", "undo", "menu", "other tab") {
    "wait" => set_minimum(tab, "Strike 1 → Strike 2: 6+", 5)
    "pin" => tab.click("Pin Pat 2")
    "undo" => tab.click("Undo")
    "menu" => choose(tab, "Rhythms", "Two mallets")
    else => open_tab("/").click("Pin Pat 2")
  }

  for keys in ["ctrl+shift+z", "ctrl+z", "ctrl+shift+z"] {
    wait(50ms)
    expect report(tab) == [] and tab.texts(css(".search button")) == ["Find a faster order"]
    tab.press_in("Find a faster order", keys)
  }
}

test "tempo, selecting, and starting or stopping the team leave the search alone" {
  is_over = each(false, true)
  tab = searching(is_over)
  tab.type("Ticks a second", "20")
  for control in ["Pat 2", "Wait Strike 1 → Strike 2: 6+", "Start pounding", "Stop"] {
    tab.click(control)
  }

  wait(20ms)
  expect tab.is_visible(if is_over { "Use it" } else { "Stop searching" })
}

test "a number that's entered by pressing the search's button is part of what's searched" {
  tab = open_tab("/")
  tab.click("Wait Splash 1 → Strike 1, next cycle: 5+")
  tab.type("The minimum in ticks", "6")
  expect run_search(tab)[0].starts_with("From 17 ticks to ")
}

test "a puzzle gets only a hint, even with a pin, until it no longer counts" {
  (puzzle, button, hint) = each(
    ("Let it soak", "Find a faster order", "Hint: 13 ticks, in 3 drags."),
    ("The quarrel", "Find an order that works", "Hint: 14 ticks, in 2 drags."),
  )
  tab = open_tab("/")
  choose(tab, "Puzzles", puzzle)
  expect run_search(tab, button: button) == [hint, none_beats_offer]
    and not tab.is_visible("Use it")
  tab.click("Hide the hint")
  expect report(tab) == []
  tab.click("Pin Strike 1")
  expect run_search(tab, button: button)[0].starts_with("Hint: ") and not tab.is_visible("Use it")
  tab.click("Add Call")
  expect run_search(tab, button: button).size == cards(tab).size + 2 and tab.is_visible("Use it")
}

test "an offer becomes a hint if the same score is then opened as a puzzle" {
  tab = open_score("s1.w1.s2.p1.k1.p2_1-2-9.2-3-6.4-5-5")
  expect run_search(tab)[0] == "From 26 ticks to 13, in 3 drags." and tab.is_visible("Use it")
  choose(tab, "Puzzles", "Let it soak")
  expect report(tab) == ["Hint: 13 ticks, in 3 drags.", none_beats_offer]
    and not tab.is_visible("Use it")
}
