import test_tabs { css, open_tab }

with test_tabs

test "the first score is shown with the tick that each action lands on" {
  tab = open_tab("/")
  expect tab.texts(css(".action strong")) == ["Strike 1", "Pat 1", "Call 1", "Strike 2", "Splash 1"]
  expect tab.texts(css(".action small")) == ["tick 0", "tick 4", "tick 5", "tick 8", "tick 11"]
}

test "the waits that hold the team back are lit, and the call's wait isn't" {
  tab = open_tab("/")
  expect tab.texts(css(".above .in-chain")) == ["4+", "3+", "4+"]
  expect tab.texts(css(".below .in-chain")) == ["5+"]
  expect tab.texts(css(".arc:not(.in-chain)")) == ["2–3"]
}
