import test_tabs { BrowserTab, css, open_tab, wait }
import ./fake_speaker { FakeSpeaker, start_team, test_tempo, times_of, wait_ticks }
import ./helpers { first_score, open_score, set_minimum }
import ./speaker { Speaker }

with test_tabs

fn needle_angle(tab: BrowserTab) -> F64 {
  transform = tab.attribute(css(".needle"), "transform") else panic("the needle isn't turned")
  transform.replace("rotate(", "").replace(")", "").to_float() else panic("that isn't an angle")
}

test "the wheel draws each action at its tick, and as long as its stay" {
  tab = open_tab("/")
  expect tab.texts(css(".period")) == ["16"]

  // The splash lands on tick 11 of 16 and stays for 3, less a degree to set it apart.
  expect tab.attribute(css(".bead.kind-splash .stretch"), "style") == "rotate: 247.5deg;"
  expect tab.attribute(css(".bead.kind-splash .stretch"), "d") == "M0 -102A102 102 0 0 1 93.5 -40.7"
  expect tab.count(css(".bead")) == 5 and tab.count(css(".mark")) == 16
  expect tab.texts(css(".chain-step text")).sorted() == ["3", "4", "4", "5"]
}

test "the wheel marks each tick of a cycle of up to 72, and none of a longer one" {
  (ticks, marks) = each((72, 72), (73, 0))
  tab = open_score("s1_0-0-{ticks}n")
  expect tab.texts(css(".period")) == ["{ticks}"] and tab.count(css(".mark")) == marks
}

test "the pace counts both mallets, and follows the tempo" {
  tab = open_tab("/")
  expect tab.texts(css(".pace")) == ["90 blows a minute"]
  tab.type("Ticks a second", "20")
  expect tab.texts(css(".pace")) == ["150 blows a minute"]
  tab.click("Add Counter")
  expect tab.texts(css(".period")) == ["16"] and tab.texts(css(".pace")) == ["225 blows a minute"]
}

test "the needle goes round once a cycle, until the team stops" {
  tab = open_tab("/")
  tab.click("Start pounding")

  // After a lead-in of 5 ticks, 2 seconds is tick 19, which is 3 ticks into the second cycle.
  wait(2s)
  expect 60.0 < needle_angle(tab) < 70.0
  tab.click("Stop")
  expect tab.count(css(".needle")) == 0
}

test "a change is drawn at once, and played from the next cycle" {
  tab = open_tab("/")
  tab.click("Start pounding")
  wait(600ms)
  tab.click("Try 4 for Splash 1 → Strike 1")
  expect tab.texts(css(".period")) == ["15"]
  expect tab.texts(css(".pace")) == ["Starts with the next cycle"]
  wait(1300ms)
  expect tab.texts(css(".pace")) == ["96 blows a minute"]
}

test "during a contradiction the wheel keeps the last valid rhythm" {
  tab = open_tab("/")
  set_minimum(tab, "Call 1 → Strike 2: 2–3", 7)
  expect tab.texts(css(".period")) == ["16"] and tab.count(css(".chain-step")) == 0
  expect tab.texts(css(".pace")) == ["Last valid: 90 blows a minute"]
}

test "each step of the chain begins at its own action" {
  tab = open_score("s1.p1_0-1-3.1-0-9n")

  // The pat lands a quarter of the way round, and a step begins a little after its action.
  expect tab.texts(css(`.chain-step:has([style*="rotate: 1.5deg"])`)) == ["3"]
  expect tab.texts(css(`.chain-step:has([style*="rotate: 91.5deg"])`)) == ["9"]
}

test "an empty score has no needle to spin" {
  tab = open_score("_")
  tab.click("Start pounding")
  wait(1s)
  expect tab.count(css(".needle")) == 0
  tab.click("Add Strike")
  wait(1s)
  expect tab.count(css(".needle")) == 1
}

test "the needle waits at the top through a hold, until a very short rhythm begins"
    with Speaker = FakeSpeaker {} {
  tab = start_team("c1.p1_0-1-20.0-1-42n")
  expect tab.texts(css(".period")) == ["21"]
  tab.click("Call 1")
  tab.click("Remove")

  // The old cycle ends on tick 21, and the pats are held back until 42.
  wait_ticks(21)
  for _ in 21..42 {
    expect tab.count(css(".needle")) == 1 and needle_angle(tab) == 360.0
    expect tab.texts(css(".pace")) == ["Starts with the next cycle"]
    wait_ticks(1)
  }

  expect needle_angle(tab) < 180.0
}

test "the wheel says that an edit in a cycle's last 5 ticks starts after the next cycle"
    with Speaker = FakeSpeaker {} {
  tab = start_team(first_score)
  wait_ticks(13)
  set_minimum(tab, "Strike 1 → Pat 1: 4+", 3)
  for (ticks, pace) in [
    (3, "Starts after the next cycle"),
    (16, "Starts with the next cycle"),
    (15, "80 blows a minute"),
  ] {
    for _ in 0..ticks {
      expect tab.texts(css(".pace")) == [pace]
      wait_ticks(1)
    }
  }

  expect times_of(:strike) == [0.0, 8.0, 16.0, 24.0, 32.0, 39.0, 47.0]
}

test "whenever an edit or an undo comes, what the wheel says is what's then heard"
    with Speaker = FakeSpeaker {} {
  (edited, is_undo) = (each(-4..9), each(false, true))
  tab = open_score("s1.p1_0-1-4.1-0-5n", tempo: test_tempo)
  tab.click("Start pounding")
  wait(50ms)
  var said = List<(F64, Text)>()
  for now in -5..20 {
    if now == if is_undo { -5 } else { edited } { set_minimum(tab, "Strike 1 → Pat 1: 4+", 3) }
    if now == edited and is_undo { tab.click("Undo") }
    if now >= edited { said.push((F64(now), tab.texts(css(".pace")).join(""))) }
    wait_ticks(1)
  }

  wait_ticks(12)

  // Each cycle's first tick, and whether its pat came when the score now has it.
  (strikes, pats) = (times_of(:strike), times_of(:pat))
  wanted = if is_undo { 4.0 } else { 3.0 }
  cycles = List.filled_by(pats.size, at => (strikes[at], pats[at] - strikes[at] == wanted))
  for (now, pace) in said {
    if cycles.first_where(((origin, _)) => origin > now) is some((_, false)) {
      expect pace == "Starts after the next cycle"
    } else if cycles.last_where(((origin, _)) => origin <= now) is some((_, false)) {
      expect pace == "Starts with the next cycle"
    } else {
      expect pace.ends_with("blows a minute")
    }
  }
}
