// Pins and the search, while the team is playing.
import test_tabs { css }
import ./fake_speaker { FakeSpeaker, heard, start_team, times_of, wait_ticks }
import ./helpers { first_score, full_score, open_score, report, run_search, steady_pat, warnings }
import ./speaker { Speaker }

with test_tabs, Speaker = FakeSpeaker {}

test "pinning and unpinning, on whichever ticks, is neither heard nor seen on the wheel" {
  tab = start_team(steady_pat)
  for _ in 0..26 {
    tab.click("Pin Pat 1")
    expect tab.texts(css(".pace")) == ["50 blows a minute"]
    wait_ticks(1)
  }

  expect times_of(:strike) == [0.0, 12.0, 24.0] and times_of(:pat) == [5.0, 17.0]
  expect warnings(tab) == []
}

test "using an offer during play is a change of rhythm like any other" {
  tab = start_team("k1.p1.s1_0-1-4.1-2-5")
  expect run_search(tab)[..4]
    == ["From 11 ticks to 7, in 1 drag.", "Counter 1", "Strike 1", "Pat 1"]
  tab.click("Use it")
  expect tab.texts(css(".pace")) == ["Starts with the next cycle"]
  wait_ticks(22)
  expect times_of(:counter) == [0.0, 13.0, 20.0] and times_of(:strike) == [9.0, 15.0, 22.0]
}

test "pins and a search around them leave the sounds and the wheel as they were" {
  tab = start_team(first_score)
  always(
    () => tab.texts(css(".pace")) == ["75 blows a minute"],
    () => {
      tab.click("Pin Strike 1")
      wait_ticks(12)
      tab.click("Pin Splash 1")
      tab.click("Find a faster order")
      wait_ticks(20)
    },
  )

  expect times_of(:strike) == [0.0, 8.0, 16.0, 24.0, 32.0] and times_of(:pat) == [4.0, 20.0]
  expect report(tab)[..6]
    == ["From 16 ticks to 15, in 1 drag.", "Strike 1", "Call 1", "Strike 2", "Pat 1", "Splash 1"]
}

test "the largest search ends in time, with every sound on its tick meanwhile" {
  set_time_limit(240s)
  tab = open_score(full_score, tempo: 24)
  tab.set_frame_rate(20)
  tab.click("Start pounding")
  answer = run_search(tab)
  expect answer[0].starts_with("From 56 ticks to 32, in ")
    and answer[17..] == ["A better one may exist"]

  ticks = [0, 6, 12, 18, 20, 26, 32, 38, 40, 42, 44, 46, 48, 50, 52, 54]
  sounds = heard(tempo: 24)
  expect sounds.size > 3 * 16
  for at, (_, tick) in sounds { expect tick == F64(at / 16 * 56 + ticks[at % 16]) }

  tab.type("Ticks a second", "10")
  expect report(tab) == answer
  tab.click("Pat 8")
  tab.click("Remove")
  expect report(tab) == [] and not tab.is_visible("Use it")
}
