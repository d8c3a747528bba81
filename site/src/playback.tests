import test_tabs { css, open_tab, wait }
import ./fake_speaker { FakeSpeaker, heard, start_team, test_tempo, times_of }
import ./helpers { cards, choose, first_score, link_of, open_score, set_minimum }
import ./sounds { Sound }

with test_tabs, Speaker = FakeSpeaker {}

test "each action is heard once, exactly on its tick, whatever the frame rate" {
  tab = open_score(first_score, tempo: test_tempo)
  tab.click("Start pounding")
  tab.set_frame_rate(each(60, 11))
  wait(2250ms)
  expect heard() == [
    (Sound.strike, 0.0),
    (:pat, 4.0),
    (:shout(:yoisho), 5.0),
    (:strike, 8.0),
    (:splash, 11.0),
    (:strike, 16.0),
  ]
}

test "the last valid rhythm plays on through a contradiction, and the mended one follows" {
  tab = open_score(first_score, tempo: test_tempo)
  tab.click("Start pounding")
  set_minimum(tab, "Call 1 → Strike 2: 2–3", 7)
  wait(4s)
  expect tab.texts(css(".verdict h2")) == ["These waits can't all hold"]
  tab.click("Make it 7 for Call 1 → Strike 2")
  wait(4700ms)
  expect times_of(:strike) == [0.0, 8.0, 16.0, 24.0, 32.0, 40.0, 48.0, 59.0, 67.0, 78.0]
}

test "a team with no valid rhythm is silent, and begins by itself once the waits are mended" {
  tab = open_tab("/")
  choose(tab, "Rhythms", "An empty mortar")
  expect tab.texts(css(".verdict h2")) == ["Nothing to wait for"]
  tab.visit(link_of("s1.p1_0-1-7-6.1-0-5n"))
  tab.click("Start pounding")
  expect cards(tab) == ["Strike 1 tick ?", "Pat 1 tick ?"]
  expect tab.is_visible("The team has nothing to play until they're mended.")
  tab.click("Wait Pat 1 → Strike 1, next cycle: 5+")
  tab.click("At most")
  wait(1s)
  expect tab.is_visible("Wait Pat 1 → Strike 1, next cycle: =5") and heard() == []
  tab.click("Make it 7 for Strike 1 → Pat 1")
  wait(1700ms)
  expect heard(tempo: 12) == [(Sound.strike, 0.0), (:pat, 7.0), (:strike, 12.0)]
}

test "a muted caller is still seen to shout in turn, and stays muted through a stop" {
  tab = open_score("c1.c2.c3.c4_", tempo: 8)
  for control in ["Mute", "Start pounding", "Stop", "Start pounding"] { tab.click(control) }

  // The lead-in is 625 ms, and the calls are 500 ms apart.
  wait(250ms)
  for word in ["Yoisho!", "Hai!", "Sore!", "Yoisho!"] {
    wait(500ms)
    expect tab.texts(css(".bubble")) == [word] and heard() == []
  }

  tab.click("Mute")
  wait(500ms)
  expect heard() == [(Sound.shout(:yoisho), 0.0)]
}

test "a muted team keeps time" {
  tab = start_team(first_score)
  wait(450ms)
  tab.click("Mute")
  wait(2s)
  tab.click("Mute")
  wait(1s)
  expect times_of(:strike) == [0.0, 32.0]
}

test "a stopped team is silent, and starts again from the top" {
  tab = start_team(first_score)
  wait(300ms)
  tab.click("Stop")
  wait(3s)
  expect heard().size == 2
  tab.click("Start pounding")
  wait(600ms)
  expect heard().map(((sound, _)) => sound) == [:strike, :pat, :strike]
}

test "a hidden tab pauses, and doesn't catch up in a burst" {
  tab = start_team(first_score)
  wait(50ms)
  tab.hide()
  wait(1m)
  tab.show()
  wait(150ms)
  expect heard().map(((sound, _)) => sound) == [:strike, :pat]
}
