import test_tabs { css, open_tab }
import ./helpers { cards, enter_ticks, open_score, set_minimum }

with test_tabs

test "raising a minimum moves what waits for it" {
  tab = open_tab("/")
  tab.click("Wait Strike 1 → Pat 1: 4+")
  tab.click("Raise the minimum")
  expect tab.texts(css(".action small")) == ["tick 0", "tick 5", "tick 6", "tick 9", "tick 12"]
  enter_ticks(tab, "minimum", 0)
  expect cards(tab)[1] == "Pat 1 tick 2" and tab.is_disabled("Lower the minimum")
}

test "what isn't a whole number of ticks is turned down" {
  tab = open_tab("/")
  tab.click("Wait Strike 1 → Pat 1: 4+")
  tab.type("The minimum in ticks", each("2.5", "-1", "100", "", "soon"))
  tab.click("Wait Strike 2 → Splash 1: 3+")
  expect tab.is_visible("Wait Strike 1 → Pat 1: 4+")
  expect tab.value("The minimum in ticks") == "3"
}

test "a maximum of 100 is refused with the range" {
  tab = open_score("s1.p1.s2_0-1-60.1-2-39.0-2-0-99")
  tab.click("Wait Strike 1 → Strike 2: 0–99")
  enter_ticks(tab, "maximum", 100)
  expect tab.has_text(css("body"), "from 0 to 99")
    and tab.is_visible("Wait Strike 1 → Strike 2: 0–99")
}

test "whatever is typed in either field is taken, or else told the range" {
  name = each("minimum", "maximum")
  (typed, taken) = each(
    ("0", some("0")),
    ("99", some("99")),
    (" 7 ", some("7")),
    ("１２", some("12")),
    ("100", none),
    ("-1", none),
    ("2.5", none),
    ("99999999999999999999", none),
    ("", none),
    ("soon", none),
  )
  tab = open_score("s1.p1_0-1-5-5")
  tab.click("Wait Strike 1 → Pat 1: =5")
  tab.type("The {name} in ticks", typed)
  if each(true, false) { tab.press("enter") } else { tab.click("Pat 1") }
  expect tab.has_text(css("body"), "A {name} is from 0 to 99 whole ticks.") == (taken is none)
  label = taken.map(ticks => if name == "minimum" { "{ticks}–5" } else { "5–{ticks}" }) else "=5"
  expect tab.texts(css("button.arc-label")) == [label]
}

test "a number that's left in the field goes to its own wait" {
  tab = open_tab("/")
  tab.click("Wait Strike 1 → Pat 1: 4+")
  tab.type("The minimum in ticks", "7")
  tab.click("Wait Strike 2 → Splash 1: 3+")
  expect tab.is_visible("Wait Strike 1 → Pat 1: 7+")
    and tab.is_visible("Wait Strike 2 → Splash 1: 3+")
}

test "a new maximum changes nothing until it's lowered" {
  tab = open_tab("/")
  before = cards(tab)
  tab.click("Wait Splash 1 → Strike 1, next cycle: 5+")
  tab.click("At most")
  expect tab.value("The maximum in ticks") == "5" and cards(tab) == before
  tab.click("Lower the maximum")
  expect cards(tab)[0] == "Strike 1 was tick 0"
  tab.click("At most")
  expect cards(tab) == before
}

test "a wait that lasts longer than any maximum can't be given one, and the page says why" {
  tab = open_score("s1.p1.s2_0-1-60.1-2-60.0-2-0")
  tab.reload()
  tab.click("Wait Strike 1 → Strike 2: 0+")
  tab.click("At most")
  expect not tab.is_checked("At most") and tab.texts(css(".period")) == ["126"]
  expect tab.is_visible("This wait now lasts 120 ticks, and a maximum can be 99 at most.")
  expect tab.is_disabled("Undo")

  set_minimum(tab, "Pat 1 → Strike 2: 60+", 39)
  tab.click("Wait Strike 1 → Strike 2: 0+")
  tab.click("At most")
  expect tab.value("The maximum in ticks") == "99"
  expect tab.texts(css(".verdict h2")) == ["Why 105 ticks, and no fewer?"]
}

test "a wait can be sent into the next cycle, or removed" {
  tab = open_tab("/")
  tab.click("Wait Strike 2 → Splash 1: 3+")
  tab.click("Next cycle")
  expect cards(tab)[4] == "Splash 1 tick 10"
  expect tab.is_visible("Wait Strike 2 → Splash 1, next cycle: 3+")
  tab.click("Remove")
  expect tab.texts(css(".below button")) == ["5+"]
}

test "a step counts from a number that was typed and not yet entered" {
  tab = open_tab("/")
  tab.click("Wait Strike 1 → Pat 1: 4+")
  tab.type("The minimum in ticks", "20")
  tab.click("Raise the minimum")
  expect tab.is_visible("Wait Strike 1 → Pat 1: 21+")
}

test "the stepper holds still as the chain changes" {
  tab = open_tab("/")
  tab.resize(390, 1200)
  tab.click("Wait Splash 1 → Strike 1, next cycle: 5+")
  before = tab.bounding_box("Lower the minimum")
  for _ in 0..3 { tab.click("Lower the minimum") }
  expect tab.count(css(".below .spacing")) == 1 and tab.bounding_box("Lower the minimum") == before
}
