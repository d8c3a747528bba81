import test_tabs { BrowserTab, css, open_tab, wait }
import ./sounds { Sound }

type FakeSpeaker {}

FakeSpeaker is Speaker {
  fn wake(self) {}

  fn play(self, _sound: Sound, _time: F64) {}
}

with test_tabs, Speaker = FakeSpeaker {}

// Starts the team at ten ticks a second.
fn start() -> BrowserTab {
  tab = open_tab("/")
  tab.type("Ticks a second", "10")
  tab.click("Start pounding")
  tab
}

// Every sound so far, with its time in ticks from the first.
fn heard() -> List<(Sound, F64)> {
  calls = Speaker.play.calls
  calls.map(call => (call.args.sound, (call.args.time - calls[0].args.time).round() / 100.0))
}

fn times_of(wanted: Sound) -> List<F64> {
  heard().filter(((sound, _)) => sound == wanted).map(((_, time)) => time)
}

test "each action is heard once, exactly on its tick, whatever the frame rate" {
  tab = start()
  tab.set_frame_rate(each(60, 11))
  wait(2250ms)
  expect heard() == [
    (Sound.strike, 0.0),
    (:pat, 4.0),
    (:shout(:yoisho), 5.0),
    (:strike, 8.0),
    (:splash, 11.0),
    (:strike, 16.0),
  ]
}

test "the last valid rhythm plays on through a contradiction, and the mended one follows" {
  tab = start()
  tab.click("Wait Call 1 → Strike 2: 2–3")
  tab.type("The minimum in ticks", "7")
  tab.press("enter")
  wait(4s)
  expect tab.texts(css(".verdict h2")) == ["These waits can't all hold"]
  tab.click("Make it 7 for Call 1 → Strike 2")
  wait(4700ms)
  expect times_of(:strike) == [0.0, 8.0, 16.0, 24.0, 32.0, 40.0, 48.0, 59.0, 67.0, 78.0]
}

test "a muted team keeps time" {
  tab = start()
  wait(1s)
  tab.click("Mute")
  wait(2s)
  tab.click("Mute")
  wait(1s)
  expect times_of(:strike) == [0.0, 32.0]
}

test "a stopped team is silent, and starts again from the top" {
  tab = start()
  wait(850ms)
  tab.click("Stop")
  wait(3s)
  expect heard().size == 2
  tab.click("Start pounding")
  wait(600ms)
  expect heard().map(((sound, _)) => sound) == [:strike, :pat, :strike]
}

test "a hidden tab pauses, and doesn't catch up in a burst" {
  tab = start()
  wait(600ms)
  tab.hide()
  wait(1m)
  tab.show()
  wait(150ms)
  expect heard().map(((sound, _)) => sound) == [:strike, :pat]
}
