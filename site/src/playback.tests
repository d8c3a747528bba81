import test_tabs { css, wait }
import ./fake_speaker { FakeSpeaker, heard, start_team, test_tempo, times_of }
import ./helpers { first_score, open_score, set_minimum }
import ./sounds { Sound }

with test_tabs, Speaker = FakeSpeaker {}

test "each action is heard once, exactly on its tick, whatever the frame rate" {
  tab = open_score(first_score, tempo: test_tempo)
  tab.click("Start pounding")
  tab.set_frame_rate(each(60, 11))
  wait(2250ms)
  expect heard() == [
    (Sound.strike, 0.0),
    (:pat, 4.0),
    (:shout(:yoisho), 5.0),
    (:strike, 8.0),
    (:splash, 11.0),
    (:strike, 16.0),
  ]
}

test "the last valid rhythm plays on through a contradiction, and the mended one follows" {
  tab = open_score(first_score, tempo: test_tempo)
  tab.click("Start pounding")
  set_minimum(tab, "Call 1 → Strike 2: 2–3", 7)
  wait(4s)
  expect tab.texts(css(".verdict h2")) == ["These waits can't all hold"]
  tab.click("Make it 7 for Call 1 → Strike 2")
  wait(4700ms)
  expect times_of(:strike) == [0.0, 8.0, 16.0, 24.0, 32.0, 40.0, 48.0, 59.0, 67.0, 78.0]
}

test "a muted team keeps time" {
  tab = start_team(first_score)
  wait(450ms)
  tab.click("Mute")
  wait(2s)
  tab.click("Mute")
  wait(1s)
  expect times_of(:strike) == [0.0, 32.0]
}

test "a stopped team is silent, and starts again from the top" {
  tab = start_team(first_score)
  wait(300ms)
  tab.click("Stop")
  wait(3s)
  expect heard().size == 2
  tab.click("Start pounding")
  wait(600ms)
  expect heard().map(((sound, _)) => sound) == [:strike, :pat, :strike]
}

test "a hidden tab pauses, and doesn't catch up in a burst" {
  tab = start_team(first_score)
  wait(50ms)
  tab.hide()
  wait(1m)
  tab.show()
  wait(150ms)
  expect heard().map(((sound, _)) => sound) == [:strike, :pat]
}
