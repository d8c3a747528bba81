import test_tabs { BrowserTab, css, open_tab, wait }
import ./fake_speaker { FakeSpeaker, heard, start_team, test_tempo, times_of, wait_ticks }
import ./helpers {
  enter_ticks, first_score, full_score, lies_within, open_score, pick_kind, report, run_search,
  set_minimum, slow_pat, steady_pat, wide_score, window_box,
}
import ./sounds { Sound }

with test_tabs, Speaker = FakeSpeaker {}

test "each action is heard once, exactly on its tick, whatever the frame rate" {
  tab = open_score(first_score, tempo: test_tempo)
  tab.click("Start pounding")
  tab.set_frame_rate(each(60, 11))
  wait(2250ms)
  expect heard() == [
    (Sound.strike, 0.0),
    (:pat, 4.0),
    (:shout(:yoisho), 5.0),
    (:strike, 8.0),
    (:splash, 11.0),
    (:strike, 16.0),
  ]
}

test "the last valid rhythm plays on through a contradiction, and the mended one follows" {
  tab = open_score(first_score, tempo: test_tempo)
  tab.click("Start pounding")
  set_minimum(tab, "Call 1 → Strike 2: 2–3", 7)
  wait(4s)
  expect tab.texts(css(".verdict h2")) == ["These waits can't all hold"]
  tab.click("Make it 7 for Call 1 → Strike 2")
  wait(4700ms)
  expect times_of(:strike) == [0.0, 8.0, 16.0, 24.0, 32.0, 40.0, 48.0, 59.0, 67.0, 78.0]
}

test "a muted team keeps time" {
  tab = start_team(first_score)
  wait(450ms)
  tab.click("Mute")
  wait(2s)
  tab.click("Mute")
  wait(1s)
  expect times_of(:strike) == [0.0, 32.0]
}

test "a stopped team is silent, and starts again from the top" {
  tab = start_team(first_score)
  wait(300ms)
  tab.click("Stop")
  wait(3s)
  expect heard().size == 2
  tab.click("Start pounding")
  wait(600ms)
  expect heard().map(((sound, _)) => sound) == [:strike, :pat, :strike]
}

test "a hidden tab pauses, and doesn't catch up in a burst" {
  tab = start_team(first_score)
  wait(50ms)
  tab.hide()
  wait(1m)
  tab.show()
  wait(150ms)
  expect heard().map(((sound, _)) => sound) == [:strike, :pat]
}

test "a wait into the next cycle holds when another wait is lowered" {
  tab = start_team(slow_pat)
  set_minimum(tab, "Strike 1 → Pat 1: 20+", 2)
  wait_ticks(58)
  expect times_of(:pat) == [20.0, 40.0] and times_of(:shout(:yoisho)) == [20.0, 40.0]
  expect times_of(:strike) == [0.0, 38.0, 58.0]
}

test "a change that cuts no wait short holds nothing back" {
  tab = start_team(slow_pat)
  set_minimum(tab, "Strike 1 → Pat 1: 20+", 19)
  wait_ticks(43)
  expect times_of(:pat) == [20.0, 41.0] and times_of(:shout(:yoisho)) == [20.0, 41.0]
  expect times_of(:strike) == [0.0, 22.0, 43.0]
}

test "a wait that has begun holds even if it's removed" {
  tab = start_team(slow_pat)
  set_minimum(tab, "Strike 1 → Pat 1: 20+", 2)
  tab.click("Wait Call 1 → Pat 1, next cycle: 20+")
  tab.click("Remove")
  wait_ticks(44)
  expect times_of(:pat) == [20.0, 40.0] and times_of(:shout(:yoisho)) == [20.0, 40.0]
  expect times_of(:strike) == [0.0, 38.0, 44.0]
}

test "a wait lapses when the card that it ends on is gone" {
  tab = start_team(slow_pat)
  tab.click("Pat 1")
  tab.click("Remove")
  wait_ticks(30)
  expect times_of(:strike) == [0.0, 24.0, 30.0]
  expect times_of(:shout(:yoisho)) == [20.0, 24.0, 30.0]
}

test "a wait into the next cycle holds when another tab changes the score" {
  _ = start_team(slow_pat)
  set_minimum(open_tab("/"), "Strike 1 → Pat 1: 20+", 2)
  wait_ticks(40)
  expect times_of(:strike) == [0.0, 38.0] and times_of(:pat) == [20.0, 40.0]
}

test "undoing into a contradiction changes the rhythm back, and cuts no wait short" {
  tab = start_team("s1.p1_0-1-4-6.1-0-5n")
  set_minimum(tab, "Strike 1 → Pat 1: 4–6", 7)
  set_minimum(tab, "Strike 1 → Pat 1: 7–6", 6)
  wait_ticks(10)
  tab.click("Undo")
  wait_ticks(28)
  expect times_of(:strike) == [0.0, 9.0, 20.0, 29.0, 38.0]
  expect times_of(:pat) == [4.0, 15.0, 24.0, 33.0]
}

test "the first rhythm speeds up without a gap" {
  tab = start_team(first_score)
  set_minimum(tab, "Strike 1 → Pat 1: 4+", 3)
  wait_ticks(31)
  expect times_of(:strike) == [0.0, 8.0, 16.0, 23.0, 31.0]
}

test "the wheel says that an edit in a cycle's last 5 ticks starts after the next cycle" {
  tab = start_team(first_score)
  wait_ticks(13)
  set_minimum(tab, "Strike 1 → Pat 1: 4+", 3)
  for (ticks, pace) in [
    (3, "Starts after the next cycle"),
    (16, "Starts with the next cycle"),
    (15, "80 blows a minute"),
  ] {
    for _ in 0..ticks {
      expect tab.texts(css(".pace")) == [pace]
      wait_ticks(1)
    }
  }

  expect times_of(:strike) == [0.0, 8.0, 16.0, 24.0, 32.0, 39.0, 47.0]
}

test "whenever an edit or an undo comes, what the wheel says is what's then heard" {
  (edited, is_undo) = (each(-4..9), each(false, true))
  tab = open_score("s1.p1_0-1-4.1-0-5n", tempo: test_tempo)
  tab.click("Start pounding")
  wait(50ms)
  var said = List<(F64, Text)>()
  for now in -5..20 {
    if now == if is_undo { -5 } else { edited } { set_minimum(tab, "Strike 1 → Pat 1: 4+", 3) }
    if now == edited and is_undo { tab.click("Undo") }
    if now >= edited { said.push((F64(now), tab.texts(css(".pace")).join(""))) }
    wait_ticks(1)
  }

  wait_ticks(12)

  // Each cycle's first tick, and whether its pat came when the score now has it.
  (strikes, pats) = (times_of(:strike), times_of(:pat))
  wanted = if is_undo { 4.0 } else { 3.0 }
  cycles = List.filled_by(pats.size, at => (strikes[at], pats[at] - strikes[at] == wanted))
  for (now, pace) in said {
    if cycles.first_where(((origin, _)) => origin > now) is some((_, false)) {
      expect pace == "Starts after the next cycle"
    } else if cycles.last_where(((origin, _)) => origin <= now) is some((_, false)) {
      expect pace == "Starts with the next cycle"
    } else {
      expect pace.ends_with("blows a minute")
    }
  }
}

// The warnings that are showing, without their buttons.
fn warnings(tab: BrowserTab) -> List<Text> {
  tab.texts(css("[data-kind=warning]")).map(text => text.replace(" ×", ""))
}

test "an exact wait survives a change that leaves it room" {
  tab = start_team(steady_pat)
  set_minimum(tab, "Strike 1 → Pat 1: 5+", 2)
  wait_ticks(29)
  expect times_of(:strike) == [0.0, 15.0, 27.0] and times_of(:pat) == [5.0, 17.0, 29.0]
  expect warnings(tab) == []
}

test "a wait that runs over its maximum is named once, as it ends, and briefly" {
  tab = start_team(steady_pat)
  set_minimum(tab, "Strike 1 → Pat 1: 5+", 8)
  wait_ticks(19)
  expect warnings(tab) == []
  wait_ticks(1)
  notice = "Pat 1 → Pat 1 ran 3 ticks over its maximum as the rhythm changed."
  expect warnings(tab) == [notice]
  wait_ticks(13)
  expect times_of(:strike) == [0.0, 12.0, 24.0] and times_of(:pat) == [5.0, 20.0, 32.0]
  expect warnings(tab) == [notice]
  wait(5s)
  expect warnings(tab) == []
}

test "a wait whose maximum was changed too is named for the ticks past the larger one" {
  (least, most, over) = each((11, 11, 3), (12, 13, 2), (12, 15, 0))
  tab = start_team(steady_pat)
  set_minimum(tab, "Strike 1 → Pat 1: 5+", 8)
  set_minimum(tab, "Pat 1 → Pat 1, next cycle: =12", least)
  enter_ticks(tab, "maximum", most)
  wait_ticks(33)
  expect times_of(:pat) == [5.0, 20.0, F64(20 + least)]
  notice = "Pat 1 → Pat 1 ran {over} ticks over its maximum as the rhythm changed."
  expect warnings(tab) == if over > 0 { [notice] } else { List<Text>() }
}

test "the notice stays while it's being read or the help hides it, and can be dismissed" {
  tab = start_team(steady_pat)
  tab.set_frame_rate(11)
  set_minimum(tab, "Strike 1 → Pat 1: 5+", 8)
  wait_ticks(22)
  tab.click("Stop")
  match each("pointer", "focus", "help") {
    "pointer" => tab.hover("Dismiss the overruns")
    "focus" => tab.focus("Dismiss the overruns")
    else => tab.click("How it works")
  }

  wait(6s)
  tab.press("escape")
  expect warnings(tab).size == 1
  tab.click("Dismiss the overruns")
  expect warnings(tab) == []
}

test "no wait reaches across a stop" {
  tab = start_team(steady_pat)
  wait_ticks(6)
  tab.click("Stop")
  set_minimum(tab, "Strike 1 → Pat 1: 5+", 8)
  tab.click("Start pounding")
  wait_ticks(26)
  restart = times_of(:strike)[1]
  expect times_of(:pat)[1..].map(time => (time - restart).round_to(1)) == [8.0, 20.0]
  expect warnings(tab) == []
}

test "a wait that a stop cuts off isn't said to have run over" {
  tab = start_team(steady_pat)
  set_minimum(tab, "Strike 1 → Pat 1: 5+", 8)
  wait_ticks(15)
  tab.click("Stop")
  tab.click("Start pounding")
  wait_ticks(30)
  expect warnings(tab) == []
}

test "every wait that runs over is named, however many there are" {
  tab = start_team("{steady_pat}.1-1-0-13n.1-1-0-14n.1-1-0-15n")
  set_minimum(tab, "Strike 1 → Pat 1: 5+", 9)
  wait_ticks(21)
  expect tab.count(css("[data-kind=warning] li")) == 4
  expect tab.is_visible("Pat 1 → Pat 1 ran 1 tick over its maximum as the rhythm changed.")
}

// A cycle of 24. Moving the first pat later moves three exact waits with it, which end on ticks 5,
// 11 and 16 to begin with.
const three_steady = "s1.p1.s2.p2_0-1-5.1-1-24-24n.3-3-24-24n.2-2-24-24n.1-2-6.2-3-5"
const three_routes = ["Pat 1 → Pat 1", "Strike 2 → Strike 2", "Pat 2 → Pat 2"]

fn one_tick_over(routes: [Str]) -> Text {
  routes.map(route => "{route} ran 1 tick over its maximum as the rhythm changed.").join(" ")
}

// The warning is wholly inside a window of this size, and clear of the cards and the chain.
fn is_well_placed(tab: BrowserTab, width: Int, height: Int) -> Bool {
  box = tab.bounding_box(css("[data-kind=warning]"))
  lies_within(box, window_box(width, height))
    and not tab.bounding_boxes(css(".action, .verdict")).any(other => other.overlaps(box))
}

test "four changes in a row leave one notice, with the overruns of the last" {
  set_time_limit(120s)
  tab = start_team(three_steady)
  tab.set_frame_rate(20)
  tab.click("Wait Strike 1 → Pat 1: 5+")
  for _ in 0..4 {
    tab.click("Raise the minimum")
    always(() => warnings(tab).size <= 1, () => wait_ticks(24))
  }

  wait_ticks(22)
  expect warnings(tab) == [one_tick_over(three_routes)] and is_well_placed(tab, 1280, 800)
}

test "on every tick, the notice has what has ended of the latest change that ran over" {
  set_time_limit(120s)
  raises = [each(true, false), each(true, false), each(true, false), false]
  tab = start_team(three_steady)
  tab.set_frame_rate(30)
  tab.click("Wait Strike 1 → Pat 1: 5+")

  // The ticks on which the three waits end, for each change.
  var changes = List<List<Int>>()
  for cycle, is_raised in raises {
    if is_raised {
      tab.click("Raise the minimum")
      changes.push([5, 11, 16].map(start => 24 * (cycle + 1) + start + changes.size + 1))
    }

    for now in 24 * cycle..24 * (cycle + 1) {
      if changes.last_where(ends => ends[0] <= now) is some(ends) and now < ends[2] + 50 {
        expect warnings(tab) == [one_tick_over(three_routes[..ends.count(end => end <= now)])]
      } else {
        expect warnings(tab) == []
      }

      wait_ticks(1)
    }
  }
}

test "the fullest notice keeps clear of the cards and the chain, however the page is scrolled" {
  set_time_limit(120s)
  (width, height, has_long_chain) = each(
    (1280, 800, false),
    (1100, 500, false),
    (800, 600, false),
    (800, 600, true),
    (375, 667, false),
    (375, 667, true),
  )

  // Each card but the first has two waits for its own next turn, and the pat has three.
  loops = List.filled_by(15, i => "{i + 1}-{i + 1}-48-48n.{i + 1}-{i + 1}-0-49n").join(".")
  tab = start_team("{wide_score}0-1-6.{loops}.1-1-0-50n")
  tab.resize(width, height)
  tab.set_frame_rate(20)
  set_minimum(tab, "Strike 1 → Pat 1: 6+", 9)
  wait_ticks(90)
  expect warnings(tab).size == 1 and tab.count(css("[data-kind=warning] li")) == 31

  // This is a contradiction whose chain runs through every card.
  if has_long_chain { set_minimum(tab, "Strike 1 → Pat 1: 9+", 99) }

  tab.press_in("Stop", "home")
  wait(500ms)
  for _ in 0..30 {
    expect is_well_placed(tab, width, height)
    tab.press("down")
    wait(100ms)
  }
}

test "an edit while the team is held back is heard in the cycle that it's waiting for" {
  tab = start_team(slow_pat)
  set_minimum(tab, "Strike 1 → Pat 1: 20+", 2)
  edited = each(19, 32)
  wait_ticks(edited)
  tab.click("Wait Call 1 → Pat 1, next cycle: 20+")
  tab.click("Remove")
  wait_ticks(44 - edited)
  expect times_of(:strike) == [0.0, 38.0, 44.0] and times_of(:pat) == [20.0, 40.0]
}

test "an edit that ends the need to hold back starts the team after its lead-in" {
  tab = start_team(slow_pat)
  set_minimum(tab, "Strike 1 → Pat 1: 20+", 2)
  wait_ticks(25)
  tab.click("Undo")
  wait_ticks(27)
  expect times_of(:strike) == [0.0, 30.0, 52.0] and times_of(:pat) == [20.0, 50.0]
}

test "a wait that runs over because a change was undone too late is named too" {
  tab = start_team("s1.p1_0-1-20.1-1-22-22n")
  set_minimum(tab, "Strike 1 → Pat 1: 20+", 2)
  wait_ticks(25)
  tab.click("Undo")
  wait_ticks(25)
  expect times_of(:pat) == [20.0, 50.0]
  expect warnings(tab) == ["Pat 1 → Pat 1 ran 8 ticks over its maximum as the rhythm changed."]
}

test "frames that skip ticks don't lengthen a cycle or a hold" {
  tab = open_score(slow_pat, tempo: 20)
  tab.set_frame_rate(each(11, 13, 17))
  tab.click("Start pounding")
  wait(500ms)
  set_minimum(tab, "Strike 1 → Pat 1: 20+", 2)
  wait(5s)
  expect times_of(:strike, tempo: 20) == [0.0, 38.0, 58.0, 78.0, 98.0]
}

test "a jump in tempo doesn't bring the mallet down before the hand" {
  tab = open_score("p1.s1_", tempo: 4)
  tab.click("Start pounding")
  while Speaker.play.calls.is_empty() { wait(5ms) }
  tab.type("Ticks a second", "24")
  wait(600ms)

  // The strike is two ticks after the pat, which is 83 ms at the fastest tempo.
  calls = Speaker.play.calls
  expect calls[1].args.time - calls[0].args.time >= 83.0
}

type Pause = Int where 0 <= it <= 400

test "however the tempo changes, each wait is heard for its ticks at the tempos chosen" (
  first: Tempo,
  changes: [(Pause, Tempo); 3],
  is_jerky: Bool,
) {
  // Each of these lands two ticks after the one before.
  order = [Sound.pat, :strike, :pat, :counter]
  tab = open_score("p1.s1.p2.k1_", tempo: first)
  tab.set_frame_rate(if is_jerky { 11 } else { 30 })
  tab.click("Start pounding")
  while Speaker.play.calls.is_empty() { wait(30ms) }
  for (pause, chosen) in changes {
    wait(1ms * pause)
    tab.type("Ticks a second", "{chosen}")
  }

  wait(1500ms)
  calls = Speaker.play.calls
  for at, call in calls { expect call.args.sound == order[at % order.size] }

  paces = List.filled_by(
    calls.size - 1,
    at => (2000.0 / (calls[at + 1].args.time - calls[at].args.time)).round_to(3),
  )
  tempos = [F64(first)] + changes.map(((_, chosen)) => F64(chosen))
  for pace in paces {
    expect tempos.any(chosen => chosen <= pace) and tempos.any(chosen => chosen >= pace)
  }

  expect paces.last() == tempos.last()
}

test "pinning and unpinning, on whichever ticks, is neither heard nor seen on the wheel" {
  tab = start_team(steady_pat)
  for _ in 0..26 {
    tab.click("Pin Pat 1")
    expect tab.texts(css(".pace")) == ["50 blows a minute"]
    wait_ticks(1)
  }

  expect times_of(:strike) == [0.0, 12.0, 24.0] and times_of(:pat) == [5.0, 17.0]
  expect warnings(tab) == []
}

test "using an offer during play is a change of rhythm like any other" {
  tab = start_team("k1.p1.s1_0-1-4.1-2-5")
  expect run_search(tab)[..4]
    == ["From 11 ticks to 7, in 1 drag.", "Counter 1", "Strike 1", "Pat 1"]
  tab.click("Use it")
  expect tab.texts(css(".pace")) == ["Starts with the next cycle"]
  wait_ticks(22)
  expect times_of(:counter) == [0.0, 13.0, 20.0] and times_of(:strike) == [9.0, 15.0, 22.0]
}

test "pins and a search around them leave the sounds and the wheel as they were" {
  tab = start_team(first_score)
  always(
    () => tab.texts(css(".pace")) == ["75 blows a minute"],
    () => {
      tab.click("Pin Strike 1")
      wait_ticks(12)
      tab.click("Pin Splash 1")
      tab.click("Find a faster order")
      wait_ticks(20)
    },
  )

  expect times_of(:strike) == [0.0, 8.0, 16.0, 24.0, 32.0] and times_of(:pat) == [4.0, 20.0]
  expect report(tab)[..6]
    == ["From 16 ticks to 15, in 1 drag.", "Strike 1", "Call 1", "Strike 2", "Pat 1", "Splash 1"]
}

test "the largest search ends in time, with every sound on its tick meanwhile" {
  set_time_limit(240s)
  tab = open_score(full_score, tempo: 24)
  tab.set_frame_rate(20)
  tab.click("Start pounding")
  answer = run_search(tab)
  expect answer[0].starts_with("From 56 ticks to 32, in ")
    and answer[17..] == ["A better one may exist"]

  ticks = [0, 6, 12, 18, 20, 26, 32, 38, 40, 42, 44, 46, 48, 50, 52, 54]
  sounds = heard(tempo: 24)
  expect sounds.size > 3 * 16
  for at, (_, tick) in sounds { expect tick == F64(at / 16 * 56 + ticks[at % 16]) }

  tab.type("Ticks a second", "10")
  expect report(tab) == answer
  tab.click("Pat 8")
  tab.click("Remove")
  expect report(tab) == [] and not tab.is_visible("Use it")
}

test "a card's new kind is heard from the next cycle" {
  tab = start_team("s1.s2.p1_")
  wait_ticks(1)
  pick_kind(tab, "Strike 2", "Counter")
  expect tab.texts(css(".pace")) == ["Starts with the next cycle"]
  wait_ticks(21)
  expect times_of(:strike) == [0.0, 6.0, 12.0, 18.0] and times_of(:counter) == [14.0, 20.0]
  expect times_of(:pat) == [8.0, 16.0, 22.0]
}

test "a wait that has begun holds when its card is given another kind, in this tab or another" {
  set_time_limit(120s)
  tab = start_team(slow_pat)
  editing = if each(false, true) { open_tab("/") } else { tab }
  pick_kind(editing, "Pat 1", "Splash")
  set_minimum(editing, "Strike 1 → Splash 1: 20+", 2)
  wait_ticks(40)
  expect times_of(:shout(:yoisho)) == [20.0, 40.0] and times_of(:splash) == [40.0]
}

test "a change of kind alone cuts no wait short, and nor does undoing it" {
  // The second card is on tick 2 as a pat, and on 0 as a call. Its next turn is 20 ticks later.
  is_undo = each(false, true)
  tab = open_score("{if is_undo { "s1.c1" } else { "s1.p1" }}_1-1-20n", tempo: test_tempo)
  if is_undo { pick_kind(tab, "Call 1", "Pat") }
  tab.click("Start pounding")
  wait(550ms)
  if is_undo { tab.click("Undo") } else { pick_kind(tab, "Pat 1", "Call") }
  wait_ticks(22)
  expect heard() == [(Sound.strike, 0.0), (:pat, 2.0), (:strike, 22.0), (:shout(:yoisho), 22.0)]
}

test "a wait that a change of kind makes run over is named" {
  tab = start_team("s1.c1_1-1-12-12n")
  pick_kind(tab, "Call 1", "Pat")
  wait_ticks(14)
  expect times_of(:shout(:yoisho)) == [0.0] and times_of(:pat) == [14.0]
  expect warnings(tab) == ["Call 1 → Pat 1 ran 2 ticks over its maximum as the rhythm changed."]
}

test "a card lights up as its old turn is played, and not the one that has its old name" {
  tab = start_team("s1.p1.c1_0-1-6.1-2-6")
  pick_kind(tab, "Pat 1", "Splash")
  pick_kind(tab, "Call 1", "Pat")
  wait_ticks(6)
  expect tab.texts(css(".sounding strong")) == ["Splash 1"]
}
