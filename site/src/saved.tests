import test_tabs { BrowserTab, css, open_blank_tab, open_tab, role }
import ./actions { Kind }
import ./helpers { cards, choose, earlier_scores, link_of, open_score, pinned_cards, set_minimum }

with test_tabs

test "a reload keeps the tempo, a contradiction, and the last valid rhythm behind it" {
  tab = open_tab("/")
  tab.type("Ticks a second", "20")
  tab.click("Try 4 for Splash 1 → Strike 1")
  set_minimum(tab, "Call 1 → Strike 2: 2–3", 7)
  tab.reload()
  expect tab.is_visible("Wait Call 1 → Strike 2: 7–3")
  expect tab.texts(css(".period")) == ["15"]
  expect tab.texts(css(".pace")) == ["Last valid: 160 blows a minute"]
  expect tab.texts(css(".note h2")) == ["Pound, turn and pound"]
}

test "two tabs edit one score, and neither can undo the other's work" {
  (first, second) = (open_tab("/"), open_tab("/"))
  first.click("Add Counter")
  first.click("Wait Splash 1 → Strike 1, next cycle: 5+")
  second.click("Strike 1")
  second.click("Remove")
  expect cards(first) == cards(second) and cards(first).size == 5
  expect first.is_disabled("Undo") and first.count(css(".inspector h3")) == 0
}

test "a damaged save gives way to the first score" {
  tab = open_blank_tab()
  tab.store(:local, "score", each("nonsense", `{"draft":"s1_0-9-1","last_valid":"_"}`))
  tab.visit("/")
  expect tab.texts(css(".period")) == ["16"]
}

// The page wrote these in January 2027, after a pat was added to the first score, a link was
// opened, and its cards were pinned and given another kind.
const stored_in_2027 = [
  ("link/0/s1.k1.p1_0-1-2-3", ""),
  ("tempo", "20"),
  (
    "score",
    `{"draft":"s1.s2.p1f_0-1-2-3","last_valid":"s1.k1.p1_0-1-2-3","earlier":[{"draft":"s1.p1.c1.s2.w1.p2_0-1-4.1-3-4.2-3-2-3.3-4-3.4-0-5n","recipe":"classic"}],"roll":{"ids":[[{"kind":"strike","number":2},{"first_name":{"kind":"counter","number":1},"since":0}],[{"kind":"counter","number":1},{"first_name":{"kind":"counter","number":1},"since":1}]],"changes":1},"last_valid_roll":{"ids":[],"changes":0},"links":["0/s1.k1.p1_0-1-2-3"]}`,
  ),
]

test "what an older page stored opens as it was left" {
  tab = open_blank_tab()
  for (key, text) in stored_in_2027 { tab.store(:local, key, text) }
  tab.visit("/")
  expect cards(tab) == ["Strike 1 was tick 0", "Strike 2 was tick 2", "Pat 1 was tick 4"]
  expect pinned_cards(tab) == ["Pat 1"] and tab.value("Ticks a second") == "20"
  expect tab.is_visible("Until they're mended, the team keeps its last rhythm, of 6 ticks.")
  expect earlier_scores(tab) == ["Earlier score 1: 6 cards, 5 waits"]
}

test "a save counts as damaged just when its roll takes two names for the same card" {
  (since, period) = each((0, "16"), (1, "6"))
  pat = `{"kind":"pat","number":1}`
  ids = `[[{"kind":"strike","number":1},{"first_name":` + "{pat},\"since\":{since}}]]"
  tab = open_blank_tab()
  roll = `{"changes":1,"ids":` + "{ids}}"
  tab.store(:local, "score", `{"draft":"s1.p1_","last_valid":"s1.p1_","roll":` + "{roll}}")
  tab.visit("/")
  expect tab.texts(css(".period")) == [period]
}

test "the page goes on working when nothing can be saved" {
  tab = open_tab("/")
  tab.set_storage_full(true)
  tab.click("Try 4 for Splash 1 → Strike 1")
  tab.type("Ticks a second", "20")
  expect tab.texts(css(".pace")) == ["160 blows a minute"]
}

// The cards, without ticks during a contradiction, when those aren't the score's own.
fn own_cards(tab: BrowserTab) -> List<Text> {
  cards(tab).map(card => card.cut_text(" was tick").0.replace(" tick ?", ""))
}

// Those of the scores, given by their cards, that neither Undo nor a menu brings back.
fn out_of_reach(tab: BrowserTab, scores: [List<Text>]) -> List<List<Text>> {
  var missing = not_showing(tab, scores)
  while tab.is_enabled("Undo") and not missing.is_empty() {
    tab.click("Undo")
    missing = not_showing(tab, missing)
  }

  for menu in ["Rhythms", "Puzzles"] {
    if missing.is_empty() { break }
    tab.click(menu)
    choices = tab.texts(role(:menuitem))
    tab.press("escape")
    for choice in reverse choices {
      if missing.is_empty() { break }
      choose(tab, menu, choice)
      missing = not_showing(tab, missing)
    }
  }

  missing
}

fn not_showing(tab: BrowserTab, scores: [List<Text>]) -> List<List<Text>> {
  showing = own_cards(tab)
  scores.filter(score => score != showing)
}

test "a look at a friend's link in another tab doesn't cost the player their score" {
  tab = open_tab("/")
  tab.click("Add Counter")
  own = own_cards(tab)
  open_score("s1.p1_0-1-9").close()
  expect out_of_reach(tab, [own]) == []
}

test "a contradiction that was replaced can be got back, though another rhythm is behind it" {
  tab = open_score("s1.p1_0-1-7-6")
  own = own_cards(tab)
  choose(tab, "Rhythms", "Two mallets")
  tab.reload()
  expect out_of_reach(tab, [own]) == []
}

type Replacement = link | link_in_new_tab | rhythm | puzzle
type Deed = add(Kind) | add_in_new_tab | undo | redo | reload | replace(Replacement)

test "every score that was replaced can be got back, whatever came after" (deeds: [Deed; 5]) {
  set_time_limit(120s)
  tab = open_tab("/")
  var replaced = List<List<Text>>()
  for at, deed in deeds {
    match deed {
      :add(kind) => tab.click("Add {kind.label}")
      :add_in_new_tab => {
        other = open_tab("/")
        other.click("Add Call")
        other.close()
      }
      :undo => tab.press("ctrl+z")
      :redo => tab.press("ctrl+shift+z")
      :reload => tab.reload()
      :replace(replacement) => {
        replaced.push(own_cards(tab))
        match replacement {
          :link => tab.visit(link_of("k{at + 1}_"))
          :link_in_new_tab => open_score("k{at + 1}_0-0-1").close()
          :rhythm => choose(tab, "Rhythms", "Two mallets")
          :puzzle => choose(tab, "Puzzles", "The quarrel")
        }
      }
    }
  }

  expect out_of_reach(tab, replaced) == []
}

test "a score that's replaced while nothing can be saved is kept once saving works again" {
  tab = open_tab("/")
  tab.click("Add Counter")
  own = own_cards(tab)
  tab.set_storage_full(true)
  choose(tab, "Rhythms", "Two mallets")
  tab.set_storage_full(false)
  tab.click("Add Call")
  tab.reload()
  expect out_of_reach(tab, [own]) == []
}

test "earlier scores are listed once each and newest first, and a puzzle comes back as one" {
  tab = open_tab("/")
  tab.click("Add Counter")
  choose(tab, "Puzzles", "Take turns")
  tab.click("Add Call")
  choose(tab, "Rhythms", "Two mallets")
  choose(tab, "Rhythms", "Earlier score 1: 6 cards, 5 waits")
  choose(tab, "Rhythms", "Earlier score 2: 7 cards, 0 waits")
  expect tab.texts(css(".note h2")) == ["Take turns"]
  expect earlier_scores(tab)
    == ["Earlier score 2: 7 cards, 0 waits", "Earlier score 1: 6 cards, 5 waits"]
}

test "a save loads if it has no earlier scores, or a damaged one" {
  tab = open_blank_tab()
  rest = each(`}`, `,"earlier":[{"draft":"nonsense"}]}`)
  tab.store(:local, "score", `{"draft":"s1_","last_valid":"s1_"` + rest)
  tab.visit("/")
  tab.click("Rhythms")
  expect cards(tab) == ["Strike 1 tick 0"] and tab.count(role(:menuitem)) == 5
}

test "what shows is what's saved, even if a change crosses another tab's save" {
  tab = open_score("k1_")
  tab.store(:local, "score", `{"draft":"s1_","last_valid":"s1_"}`, is_heard: false)
  for control in each(["Add Call"][..], ["Undo"][..], ["Rhythms", "Two mallets"][..]) {
    tab.click(control)
  }

  shown = own_cards(tab)
  tab.reload()
  expect cards(tab) == shown
}

test "pins are kept by a reload, another tab and an earlier score" {
  (tab, other) = (open_tab("/"), open_tab("/"))
  tab.click("Pin Call 1")
  tab.reload()
  expect pinned_cards(tab) == ["Call 1"] and pinned_cards(other) == ["Call 1"]
  choose(tab, "Rhythms", "Pound, turn and pound")
  expect pinned_cards(tab) == []
  choose(tab, "Rhythms", "Earlier score 1: 5 cards, 5 waits")
  expect pinned_cards(tab) == ["Call 1"]
}

// A key of the browser's storage, and what was written there.
type Write = (Text, Text)

fn storage_of(tab: BrowserTab) -> List<Write> {
  tab.stored_keys(:local).map(key => (key, tab.stored(:local, key) else panic("a key has gone")))
}

// A tab hears of another's writes a moment late. This opens a link in one that has heard just
// these, by giving it a browser of its own, and returns what it writes.
fn open_unaware(heard: [Write], written: Str, browser: Str) -> List<Write> {
  tab = open_blank_tab(browser: browser)
  for (key, text) in heard { tab.store(:local, key, text) }
  before = storage_of(tab)
  tab.visit(link_of(written))
  after = storage_of(tab)
  tab.close()
  after.filter(write => not before.has(write))
}

// The names of the cards on the board, and then those of each earlier score, which this opens.
fn every_score(tab: BrowserTab) -> List<Text> {
  var scores = List.filled(1, tab.texts(css(".action strong")).join(", "))
  for choice in earlier_scores(tab) {
    choose(tab, "Rhythms", choice)
    scores.push(tab.texts(css(".action strong")).join(", "))
  }

  scores
}

test "three links that are opened at the same moment are all kept, with the player's own score" {
  tab = open_tab("/")
  tab.click("Add Pat")
  heard = storage_of(tab)
  for written in ["s1.k1_", "p1.w1_", "c1.s1_"] {
    for (key, text) in open_unaware(heard, written, written) { tab.store(:local, key, text) }
  }

  if each(false, true) { tab.reload() }
  expect every_score(tab).sorted() == [
    "Call 1, Strike 1",
    "Pat 1, Splash 1",
    "Strike 1, Counter 1",
    "Strike 1, Pat 1, Call 1, Strike 2, Splash 1, Pat 2",
  ]
}

// The last of these is an untouched recipe, which a menu has already.
table Shared | written: Str | names: Str {
  first      | "k1_"        | "Counter 1"
  second     | "k2_"        | "Counter 2"
  third      | "k3_"        | "Counter 3"
  empty      | "_"          | ""
}

// How many of the latest writes a tab hasn't heard yet.
type Lag = Int where 0 <= it <= 6
type Sequel = nothing | reload | add_call

test "however little the tabs have heard of each other, each link's score is kept once" (
  openings: [(Shared, Lag); 3],
  sequel: Sequel,
) {
  set_time_limit(120s)
  tab = open_score("s1_")
  tab.click("Add Pat")
  var writes = storage_of(tab)
  settled = writes.size
  for at, (shared, lag) in openings {
    heard = copy writes[..max(writes.size - lag, settled)]
    writes += open_unaware(heard, shared.written, "{at}")
  }

  for (key, text) in writes[settled..] { tab.store(:local, key, text) }
  board = tab.texts(css(".action strong")).join(", ")
  expect openings.any(((shared, _)) => shared.names == board)
  match sequel {
    :nothing => {}
    :reload => tab.reload()
    :add_call => tab.click("Add Call")
  }

  // The one on the board may be an earlier score too, but only if it was opened more than once.
  earlier = every_score(tab)[1..]
  for shared in Shared.all {
    (opened, kept) =
      (openings.count(((it, _)) => it == shared), earlier.count(names => names == shared.names))
    if shared.names == board {
      expect kept <= min(opened - 1, 1)
    } else {
      expect kept == if shared == :empty { 0 } else { min(opened, 1) }
    }
  }

  expect earlier.filter(names => not Shared.all.any(it => it.names == names)) == ["Strike 1, Pat 1"]
}

test "a link's score is kept when a tab that hasn't heard of it makes an edit" {
  tab = open_tab("/")
  for (key, text) in open_unaware([], "k1_", "link") {
    tab.store(:local, key, text, is_heard: false)
  }

  tab.click("Add Call")
  tab.reload()
  expect every_score(tab)[1..] == ["Counter 1"]
}

test "a link's score isn't an earlier one just because it was edited or undone, in any tab" {
  (first, second) = (open_tab("/"), open_score("k1_"))
  match each("edit", "edit in the other tab", "undo") {
    "edit" => second.click("Add Call")
    "undo" => second.click("Undo")
    else => first.click("Add Call")
  }

  if each(false, true) { first.reload() }
  expect every_score(first).size == 1
}

test "an old save keeps its earlier scores when links are opened at once" {
  old_save = `{"draft":"s1_","last_valid":"s1_","earlier":[{"draft":"w1_"}]}`
  tab = open_blank_tab()
  for written in ["k1_", "k2_"] {
    for (key, text) in open_unaware([("score", old_save)], written, written) {
      tab.store(:local, key, text)
    }
  }

  tab.visit("/")
  expect every_score(tab) == ["Counter 2", "Counter 1", "Strike 1", "Splash 1"]
}
