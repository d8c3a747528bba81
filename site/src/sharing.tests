import test_tabs { css, open_tab, role }
import ./helpers { cards, copy_query, earlier_scores, link_of, open_score }

with test_tabs

test "a friend who opens the link gets the same score and tempo" {
  tab = open_tab("/")
  tab.click("Add Counter")
  tab.type("Ticks a second", "20")
  query = copy_query(tab)
  friend = open_tab("/?{query}", browser: "friend")
  expect cards(friend) == cards(tab) and friend.texts(css(".pace")) == ["225 blows a minute"]
}

// This is README.md's example.
const example = "s1.p1_0-1-4.1-0-5n"

test "loosening the example's first wait speeds it up, as README.md says" {
  tab = open_score(example)
  tab.click(css(".steps button", text: "Try 3"))
  expect tab.texts(css(".period")) == ["8"] and tab.texts(css(".pace")) == ["90 blows a minute"]
}

test "a link opens its score, and the same score again changes only the tempo" {
  tab = open_score(example)
  expect cards(tab) == ["Strike 1 tick 0", "Pat 1 tick 4"]
  expect tab.texts(css(".conclusion")) == ["4 + 5 = 9 ticks, so a cycle takes at least 9."]
  expect tab.texts(css(".pace")) == ["80 blows a minute"]
  expect tab.is_visible("Opened a shared score. Your own are kept under Rhythms.")
  tab.visit(link_of(example, tempo: 20))
  expect tab.texts(css(".pace")) == ["133 blows a minute"] and tab.count(css(".toast")) == 0
  expect tab.is_disabled("Undo") and earlier_scores(tab) == []
}

test "undoing a link leaves its tempo, and the earlier score that it made" {
  tab = open_score(example)
  tab.visit(link_of(example, tempo: 20))
  tab.visit(link_of("k1_", tempo: 7))
  tab.click("Undo")
  expect cards(tab) == ["Strike 1 tick 0", "Pat 1 tick 4"] and tab.value("Ticks a second") == "7"
  expect earlier_scores(tab) == ["Earlier score 1: 2 cards, 2 waits"]
}

test "a link can be undone, and a reload doesn't open it again" {
  tab = open_tab("/")
  tab.click("Add Counter")
  own = cards(tab)
  tab.visit(link_of("s1.p1_0-1-9", tempo: 15))
  expect cards(tab) == ["Strike 1 tick 0", "Pat 1 tick 9"] and tab.value("Ticks a second") == "15"
  tab.click("Undo")
  tab.reload()
  expect cards(tab) == own
}

test "a broken link says so, and changes nothing" {
  tab = open_tab("/?score=" + each("s1.p1_0-1", "s1.p1_0-1&tempo=12", "s1.p1_0-1-9&tempo=1000"))
  expect tab.is_visible("That link doesn't hold a whole score.")
  expect tab.texts(css(".period")) == ["16"] and tab.is_disabled("Undo")
}

test "a link that's cut where it still spells a score is refused too" {
  tab = open_tab("/")
  tab.click("Add Counter")
  tab.type("Ticks a second", "20")
  own = cards(tab)
  rest = each("", ".1-0-2", ".1-0-25n", ".1-0-25n&tempo=1")
  tab.visit("/?score=s1.p1_0-1-4-6{rest}")
  expect tab.is_visible("That link doesn't hold a whole score.")
  expect cards(tab) == own and tab.value("Ticks a second") == "20"
  tab.click("Rhythms")
  expect tab.count(role(:menuitem)) == 5
  tab.visit(link_of("s1.p1_0-1-4-6.1-0-25n"))
  expect tab.texts(css(".period")) == ["29"] and tab.value("Ticks a second") == "12"
}

test "a copied link opens whole or not at all, wherever it's cut" {
  set_time_limit(120s)

  // This has every part of the notation, and numbers that can be cut in two.
  tab = open_score("s12f.p10_0-1-14-16.1-0-25n.0-0-10-99n", tempo: each(4, 12, 24))
  query = copy_query(tab)

  friend = open_tab("/?score=k9_&tempo=7", browser: "friend")
  own = (friend.stored(:local, "score"), friend.stored(:local, "tempo"))
  for end in 0..query.size {
    friend.visit("/?{query[..end]}")
    expect cards(friend) == ["Counter 9 tick 0"]
    expect (friend.stored(:local, "score"), friend.stored(:local, "tempo")) == own
  }

  friend.visit("/?{query}")
  expect copy_query(friend) == query
}

test "the largest score goes through a link, with its longest and its contradictory waits" {
  actions = List.filled_by(16, i => "{"skpwc"[i % 5..i % 5 + 1]}{16 - i}").join(".")
  waits = List.filled_by(16, i => "{i}-{15 - i}-99-0.15-{i}-0-99n").join(".")
  tab = open_score("{actions}_{waits}")
  expect tab.count(css(".action")) == 16 and tab.count(css("button.arc-label")) == 32
  tab.click("Copy link")
  expect (tab.copied() else "").ends_with("?score={actions}_{waits}&tempo=12")
}

// A test can't serve the page from a folder, so a file's name stands in for one.
test "a link leaves the page at its own address, which the next link begins with" {
  tab = open_tab("/mochi.html?score=" + each("s1.p1_0-1-9&tempo=12", "s1.p1_0-1"))
  expect tab.address() == "/mochi.html"
  tab.click("Copy link")
  expect (tab.copied() else "").contains("/mochi.html?score=")
}
