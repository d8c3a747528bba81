import test_tabs { BrowserTab, css, open_tab, wait }
import ./helpers { open_score }

with test_tabs

fn touches_dough(tab: BrowserTab, selector: Str) -> Bool {
  tab.bounding_box(css(selector)).overlaps(tab.bounding_box(css(".dough")))
}

test "the mallet, the hand and the call are each seen on their own ticks" {
  tab = open_tab("/")
  tab.type("Ticks a second", "5")
  tab.click("Start pounding")

  // A tick is 200 ms, and the lead-in is a second.
  wait(1100ms)
  expect touches_dough(tab, ".kind-strike .mallet") and not touches_dough(tab, ".hand")
  expect tab.texts(css(".sounding strong")) == ["Strike 1"]
  wait(800ms)
  expect touches_dough(tab, ".hand") and not touches_dough(tab, ".kind-strike .mallet")
  expect tab.texts(css(".sounding strong")) == ["Pat 1"] and tab.count(css(".bubble")) == 0
  wait(200ms)
  expect tab.texts(css(".bubble")) == ["Yoisho!"]
}

test "a rabbit with nothing to do dozes" {
  tab = open_tab("/")
  expect tab.count(css(".lid")) == 1 and tab.count(css(".kind-counter .lid")) == 1
  tab.click("Add Counter")
  expect tab.count(css(".lid")) == 0
}

test "every twelfth blow makes a cake, and the cakes outlast a rest" {
  tab = open_tab("/")
  tab.set_frame_rate(10)
  tab.type("Ticks a second", "20")
  tab.click("Start pounding")

  // The twelfth blow is on tick 88, which is 4.65 seconds after the start.
  wait(4500ms)
  expect tab.texts(css(".tally")) == ["0 cakes"]
  wait(400ms)
  tab.click("Stop")
  expect tab.texts(css(".tally")) == ["1 cake"] and tab.count(css(".cake")) == 1
}

test "a counter is struck by the second pounder alone" {
  tab = open_score("k1.s1_0-1-4", tempo: 5)
  tab.click("Start pounding")
  wait(1100ms)
  expect touches_dough(tab, ".kind-counter .mallet")
  expect not touches_dough(tab, ".kind-strike .mallet")
}
