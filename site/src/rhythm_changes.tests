// What's heard when the rhythm changes during play: waits that have begun, and holds.
import test_tabs { open_tab, wait }
import ./fake_speaker { FakeSpeaker, start_team, times_of, wait_ticks }
import ./helpers { first_score, open_score, set_minimum, slow_pat, steady_pat, warnings }
import ./speaker { Speaker }

with test_tabs, Speaker = FakeSpeaker {}

test "a wait into the next cycle holds when another wait is lowered" {
  tab = start_team(slow_pat)
  set_minimum(tab, "Strike 1 → Pat 1: 20+", 2)
  wait_ticks(58)
  expect times_of(:pat) == [20.0, 40.0] and times_of(:shout(:yoisho)) == [20.0, 40.0]
  expect times_of(:strike) == [0.0, 38.0, 58.0]
}

test "a change that cuts no wait short holds nothing back" {
  tab = start_team(slow_pat)
  set_minimum(tab, "Strike 1 → Pat 1: 20+", 19)
  wait_ticks(43)
  expect times_of(:pat) == [20.0, 41.0] and times_of(:shout(:yoisho)) == [20.0, 41.0]
  expect times_of(:strike) == [0.0, 22.0, 43.0]
}

test "a wait that has begun holds even if it's removed" {
  tab = start_team(slow_pat)
  set_minimum(tab, "Strike 1 → Pat 1: 20+", 2)
  tab.click("Wait Call 1 → Pat 1, next cycle: 20+")
  tab.click("Remove")
  wait_ticks(44)
  expect times_of(:pat) == [20.0, 40.0] and times_of(:shout(:yoisho)) == [20.0, 40.0]
  expect times_of(:strike) == [0.0, 38.0, 44.0]
}

test "a wait lapses when the card that it ends on is gone" {
  tab = start_team(slow_pat)
  tab.click("Pat 1")
  tab.click("Remove")
  wait_ticks(30)
  expect times_of(:strike) == [0.0, 24.0, 30.0]
  expect times_of(:shout(:yoisho)) == [20.0, 24.0, 30.0]
}

test "a wait into the next cycle holds when another tab changes the score" {
  _ = start_team(slow_pat)
  set_minimum(open_tab("/"), "Strike 1 → Pat 1: 20+", 2)
  wait_ticks(40)
  expect times_of(:strike) == [0.0, 38.0] and times_of(:pat) == [20.0, 40.0]
}

test "undoing into a contradiction changes the rhythm back, and cuts no wait short" {
  tab = start_team("s1.p1_0-1-4-6.1-0-5n")
  set_minimum(tab, "Strike 1 → Pat 1: 4–6", 7)
  set_minimum(tab, "Strike 1 → Pat 1: 7–6", 6)
  wait_ticks(10)
  tab.click("Undo")
  wait_ticks(28)
  expect times_of(:strike) == [0.0, 9.0, 20.0, 29.0, 38.0]
  expect times_of(:pat) == [4.0, 15.0, 24.0, 33.0]
}

test "the first rhythm speeds up without a gap" {
  tab = start_team(first_score)
  set_minimum(tab, "Strike 1 → Pat 1: 4+", 3)
  wait_ticks(31)
  expect times_of(:strike) == [0.0, 8.0, 16.0, 23.0, 31.0]
}

test "an exact wait survives a change that leaves it room" {
  tab = start_team(steady_pat)
  set_minimum(tab, "Strike 1 → Pat 1: 5+", 2)
  wait_ticks(29)
  expect times_of(:strike) == [0.0, 15.0, 27.0] and times_of(:pat) == [5.0, 17.0, 29.0]
  expect warnings(tab) == []
}

test "no wait reaches across a stop" {
  tab = start_team(steady_pat)
  wait_ticks(6)
  tab.click("Stop")
  set_minimum(tab, "Strike 1 → Pat 1: 5+", 8)
  tab.click("Start pounding")
  wait_ticks(26)
  restart = times_of(:strike)[1]
  expect times_of(:pat)[1..].map(time => (time - restart).round_to(1)) == [8.0, 20.0]
  expect warnings(tab) == []
}

test "an edit while the team is held back is heard in the cycle that it's waiting for" {
  tab = start_team(slow_pat)
  set_minimum(tab, "Strike 1 → Pat 1: 20+", 2)
  edited = each(19, 32)
  wait_ticks(edited)
  tab.click("Wait Call 1 → Pat 1, next cycle: 20+")
  tab.click("Remove")
  wait_ticks(44 - edited)
  expect times_of(:strike) == [0.0, 38.0, 44.0] and times_of(:pat) == [20.0, 40.0]
}

test "an edit that ends the need to hold back starts the team after its lead-in" {
  tab = start_team(slow_pat)
  set_minimum(tab, "Strike 1 → Pat 1: 20+", 2)
  wait_ticks(25)
  tab.click("Undo")
  wait_ticks(27)
  expect times_of(:strike) == [0.0, 30.0, 52.0] and times_of(:pat) == [20.0, 50.0]
}

test "frames that skip ticks don't lengthen a cycle or a hold" {
  tab = open_score(slow_pat, tempo: 20)
  tab.set_frame_rate(each(11, 13, 17))
  tab.click("Start pounding")
  wait(500ms)
  set_minimum(tab, "Strike 1 → Pat 1: 20+", 2)
  wait(5s)
  expect times_of(:strike, tempo: 20) == [0.0, 38.0, 58.0, 78.0, 98.0]
}
