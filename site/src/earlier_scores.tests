// A score that a link or a menu replaces can always be got back.
import test_tabs { BrowserTab, css, open_tab, role }
import ./actions { Kind }
import ./helpers { choose, earlier_scores, link_of, open_score, own_cards }

with test_tabs

// Those of the scores, given by their cards, that neither Undo nor a menu brings back.
fn out_of_reach(tab: BrowserTab, scores: [List<Text>]) -> List<List<Text>> {
  var missing = not_showing(tab, scores)
  while tab.is_enabled("Undo") and not missing.is_empty() {
    tab.click("Undo")
    missing = not_showing(tab, missing)
  }

  for menu in ["Rhythms", "Puzzles"] {
    if missing.is_empty() { break }
    tab.click(menu)
    choices = tab.texts(role(:menuitem))
    tab.press("escape")
    for choice in reverse choices {
      if missing.is_empty() { break }
      choose(tab, menu, choice)
      missing = not_showing(tab, missing)
    }
  }

  missing
}

fn not_showing(tab: BrowserTab, scores: [List<Text>]) -> List<List<Text>> {
  showing = own_cards(tab)
  scores.filter(score => score != showing)
}

test "a look at a friend's link in another tab doesn't cost the player their score" {
  tab = open_tab("/")
  tab.click("Add Counter")
  own = own_cards(tab)
  open_score("s1.p1_0-1-9").close()
  expect out_of_reach(tab, [own]) == []
}

test "a contradiction that was replaced can be got back, though another rhythm is behind it" {
  tab = open_score("s1.p1_0-1-7-6")
  own = own_cards(tab)
  choose(tab, "Rhythms", "Two mallets")
  tab.reload()
  expect out_of_reach(tab, [own]) == []
}

type Replacement = link | link_in_new_tab | rhythm | puzzle
type Deed = add(Kind) | add_in_new_tab | undo | redo | reload | replace(Replacement)

test "every score that was replaced can be got back, whatever came after" (deeds: [Deed; 5]) {
  set_time_limit(120s)
  tab = open_tab("/")
  var replaced = List<List<Text>>()
  for at, deed in deeds {
    match deed {
      :add(kind) => tab.click("Add {kind.label}")
      :add_in_new_tab => {
        other = open_tab("/")
        other.click("Add Call")
        other.close()
      }
      :undo => tab.press("ctrl+z")
      :redo => tab.press("ctrl+shift+z")
      :reload => tab.reload()
      :replace(replacement) => {
        replaced.push(own_cards(tab))
        match replacement {
          :link => tab.visit(link_of("k{at + 1}_"))
          :link_in_new_tab => open_score("k{at + 1}_0-0-1").close()
          :rhythm => choose(tab, "Rhythms", "Two mallets")
          :puzzle => choose(tab, "Puzzles", "The quarrel")
        }
      }
    }
  }

  expect out_of_reach(tab, replaced) == []
}

test "a score that's replaced while nothing can be saved is kept once saving works again" {
  tab = open_tab("/")
  tab.click("Add Counter")
  own = own_cards(tab)
  tab.set_storage_full(true)
  choose(tab, "Rhythms", "Two mallets")
  tab.set_storage_full(false)
  tab.click("Add Call")
  tab.reload()
  expect out_of_reach(tab, [own]) == []
}

test "earlier scores are listed once each and newest first, and a puzzle comes back as one" {
  tab = open_tab("/")
  tab.click("Add Counter")
  choose(tab, "Puzzles", "Take turns")
  tab.click("Add Call")
  choose(tab, "Rhythms", "Two mallets")
  choose(tab, "Rhythms", "Earlier score 1: 6 cards, 5 waits")
  choose(tab, "Rhythms", "Earlier score 2: 7 cards, 0 waits")
  expect tab.texts(css(".note h2")) == ["Take turns"]
  expect earlier_scores(tab)
    == ["Earlier score 2: 7 cards, 0 waits", "Earlier score 1: 6 cards, 5 waits"]
}
