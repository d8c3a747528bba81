import test_tabs { css, open_tab }
import ./helpers { link_of }

with test_tabs

test "the first score is shown with the tick that each action lands on" {
  tab = open_tab("/")
  expect tab.texts(css(".action strong")) == ["Strike 1", "Pat 1", "Call 1", "Strike 2", "Splash 1"]
  expect tab.texts(css(".action small")) == ["tick 0", "tick 4", "tick 5", "tick 8", "tick 11"]
}

test "the waits that hold the team back are lit, and the call's wait isn't" {
  tab = open_tab("/")
  expect tab.texts(css(".above .in-chain")) == ["4+", "3+", "4+"]
  expect tab.texts(css(".below .in-chain")) == ["5+"]
  expect tab.texts(css(".arc:not(.in-chain)")) == ["2–3"]
}

test "the page fits a phone, and so does the first score" {
  tab = open_tab("/")
  tab.resize(375, 700)
  tab.click("Wait Call 1 → Strike 2: 2–3")
  expect not tab.overflows_horizontally(css("html"))
  expect not tab.overflows_horizontally(css(".board-scroll"))
}

test "clicking about at random breaks nothing" {
  set_time_limit(120s)
  tab = open_tab(each("/", link_of("s1.c1.p1.k1_0-2-7.1-3-2-3.3-0-6-7n.2-2-0-9n")))
  tab.set_frame_rate(5)
  tab.run_random_steps(80)
}
