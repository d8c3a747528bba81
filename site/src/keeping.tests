// Tabs that save at the same moment, or that hear of each other late.
import test_tabs { BrowserTab, css, open_blank_tab, open_tab }
import ./helpers { cards, choose, earlier_scores, link_of, open_score, own_cards }

with test_tabs

test "two tabs edit one score, and neither can undo the other's work" {
  (first, second) = (open_tab("/"), open_tab("/"))
  first.click("Add Counter")
  first.click("Wait Splash 1 → Strike 1, next cycle: 5+")
  second.click("Strike 1")
  second.click("Remove")
  expect cards(first) == cards(second) and cards(first).size == 5
  expect first.is_disabled("Undo") and first.count(css(".strip h3")) == 0
}

test "what shows is what's saved, even if a change crosses another tab's save" {
  tab = open_score("k1_")
  tab.store(:local, "score", `{"draft":"s1_","last_valid":"s1_"}`, is_heard: false)
  for control in each(["Add Call"][..], ["Undo"][..], ["Rhythms", "Two mallets"][..]) {
    tab.click(control)
  }

  shown = own_cards(tab)
  tab.reload()
  expect cards(tab) == shown
}

// A key of the browser's storage, and what was written there.
type Write = (Text, Text)

fn storage_of(tab: BrowserTab) -> List<Write> {
  tab.stored_keys(:local).map(key => (key, tab.stored(:local, key) else panic("a key has gone")))
}

// A tab hears of another's writes a moment late. This opens a link in one that has heard just
// these, by giving it a browser of its own, and returns what it writes.
fn open_unaware(heard: [Write], written: Str, browser: Str) -> List<Write> {
  tab = open_blank_tab(browser: browser)
  for (key, text) in heard { tab.store(:local, key, text) }
  before = storage_of(tab)
  tab.visit(link_of(written))
  after = storage_of(tab)
  tab.close()
  after.filter(write => not before.has(write))
}

// The names of the cards on the board, and then those of each earlier score, which this opens.
fn every_score(tab: BrowserTab) -> List<Text> {
  var scores = List.filled(1, tab.texts(css(".action strong")).join(", "))
  for choice in earlier_scores(tab) {
    choose(tab, "Rhythms", choice)
    scores.push(tab.texts(css(".action strong")).join(", "))
  }

  scores
}

test "three links that are opened at the same moment are all kept, with the player's own score" {
  tab = open_tab("/")
  tab.click("Add Pat")
  heard = storage_of(tab)
  for written in ["s1.k1_", "p1.w1_", "c1.s1_"] {
    for (key, text) in open_unaware(heard, written, written) { tab.store(:local, key, text) }
  }

  if each(false, true) { tab.reload() }
  expect every_score(tab).sorted() == [
    "Call 1, Strike 1",
    "Pat 1, Splash 1",
    "Strike 1, Counter 1",
    "Strike 1, Pat 1, Call 1, Strike 2, Splash 1, Pat 2",
  ]
}

// The last of these is an untouched recipe, which a menu has already.
table Shared | written: Str | names: Str {
  first      | "k1_"        | "Counter 1"
  second     | "k2_"        | "Counter 2"
  third      | "k3_"        | "Counter 3"
  empty      | "_"          | ""
}

// How many of the latest writes a tab hasn't heard yet.
type Lag = Int where 0 <= it <= 6
type Sequel = nothing | reload | add_call

test "however little the tabs have heard of each other, each link's score is kept once" (
  openings: [(Shared, Lag); 3],
  sequel: Sequel,
) {
  set_time_limit(120s)
  tab = open_score("s1_")
  tab.click("Add Pat")
  var writes = storage_of(tab)
  settled = writes.size
  for at, (shared, lag) in openings {
    heard = copy writes[..max(writes.size - lag, settled)]
    writes += open_unaware(heard, shared.written, "{at}")
  }

  for (key, text) in writes[settled..] { tab.store(:local, key, text) }
  board = tab.texts(css(".action strong")).join(", ")
  expect openings.any(((shared, _)) => shared.names == board)
  match sequel {
    :nothing => {}
    :reload => tab.reload()
    :add_call => tab.click("Add Call")
  }

  // The one on the board may be an earlier score too, but only if it was opened more than once.
  earlier = every_score(tab)[1..]
  for shared in Shared.all {
    (opened, kept) =
      (openings.count(((it, _)) => it == shared), earlier.count(names => names == shared.names))
    if shared.names == board {
      expect kept <= min(opened - 1, 1)
    } else {
      expect kept == if shared == :empty { 0 } else { min(opened, 1) }
    }
  }

  expect earlier.filter(names => not Shared.all.any(it => it.names == names)) == ["Strike 1, Pat 1"]
}

test "a link's score is kept when a tab that hasn't heard of it makes an edit" {
  tab = open_tab("/")
  for (key, text) in open_unaware([], "k1_", "link") {
    tab.store(:local, key, text, is_heard: false)
  }

  tab.click("Add Call")
  tab.reload()
  expect every_score(tab)[1..] == ["Counter 1"]
}

test "a link's score isn't an earlier one just because it was edited or undone, in any tab" {
  (first, second) = (open_tab("/"), open_score("k1_"))
  match each("edit", "edit in the other tab", "undo") {
    "edit" => second.click("Add Call")
    "undo" => second.click("Undo")
    else => first.click("Add Call")
  }

  if each(false, true) { first.reload() }
  expect every_score(first).size == 1
}

test "an old save keeps its earlier scores when links are opened at once" {
  old_save = `{"draft":"s1_","last_valid":"s1_","earlier":[{"draft":"w1_"}]}`
  tab = open_blank_tab()
  for written in ["k1_", "k2_"] {
    for (key, text) in open_unaware([("score", old_save)], written, written) {
      tab.store(:local, key, text)
    }
  }

  tab.visit("/")
  expect every_score(tab) == ["Counter 2", "Counter 1", "Strike 1", "Splash 1"]
}
