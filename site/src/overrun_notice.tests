import test_tabs { BrowserTab, css, wait }
import ./fake_speaker { FakeSpeaker, start_team, times_of, wait_ticks }
import ./helpers {
  enter_ticks, lies_within, set_minimum, steady_pat, warnings, wide_score, window_box,
}
import ./speaker { Speaker }

with test_tabs, Speaker = FakeSpeaker {}

test "a wait that runs over its maximum is named once, as it ends, and briefly" {
  tab = start_team(steady_pat)
  set_minimum(tab, "Strike 1 → Pat 1: 5+", 8)
  wait_ticks(19)
  expect warnings(tab) == []
  wait_ticks(1)
  notice = "Pat 1 → Pat 1 ran 3 ticks over its maximum as the rhythm changed."
  expect warnings(tab) == [notice]
  wait_ticks(13)
  expect times_of(:strike) == [0.0, 12.0, 24.0] and times_of(:pat) == [5.0, 20.0, 32.0]
  expect warnings(tab) == [notice]
  wait(5s)
  expect warnings(tab) == []
}

test "a wait whose maximum was changed too is named for the ticks past the larger one" {
  (least, most, over) = each((11, 11, 3), (12, 13, 2), (12, 15, 0))
  tab = start_team(steady_pat)
  set_minimum(tab, "Strike 1 → Pat 1: 5+", 8)
  set_minimum(tab, "Pat 1 → Pat 1, next cycle: =12", least)
  enter_ticks(tab, "maximum", most)
  wait_ticks(33)
  expect times_of(:pat) == [5.0, 20.0, F64(20 + least)]
  notice = "Pat 1 → Pat 1 ran {over} ticks over its maximum as the rhythm changed."
  expect warnings(tab) == if over > 0 { [notice] } else { List<Text>() }
}

test "the notice stays while it's being read or the help hides it, and can be dismissed" {
  tab = start_team(steady_pat)
  tab.set_frame_rate(11)
  set_minimum(tab, "Strike 1 → Pat 1: 5+", 8)
  wait_ticks(22)
  tab.click("Stop")
  match each("pointer", "focus", "help") {
    "pointer" => tab.hover("Dismiss the overruns")
    "focus" => tab.focus("Dismiss the overruns")
    else => tab.click("How it works")
  }

  wait(6s)
  tab.press("escape")
  expect warnings(tab).size == 1
  tab.click("Dismiss the overruns")
  expect warnings(tab) == []
}

test "a wait that a stop cuts off isn't said to have run over" {
  tab = start_team(steady_pat)
  set_minimum(tab, "Strike 1 → Pat 1: 5+", 8)
  wait_ticks(15)
  tab.click("Stop")
  tab.click("Start pounding")
  wait_ticks(30)
  expect warnings(tab) == []
}

test "every wait that runs over is named, however many there are" {
  tab = start_team("{steady_pat}.1-1-0-13n.1-1-0-14n.1-1-0-15n")
  set_minimum(tab, "Strike 1 → Pat 1: 5+", 9)
  wait_ticks(21)
  expect tab.count(css("[data-kind=warning] li")) == 4
  expect tab.is_visible("Pat 1 → Pat 1 ran 1 tick over its maximum as the rhythm changed.")
}

test "a wait that runs over because a change was undone too late is named too" {
  tab = start_team("s1.p1_0-1-20.1-1-22-22n")
  set_minimum(tab, "Strike 1 → Pat 1: 20+", 2)
  wait_ticks(25)
  tab.click("Undo")
  wait_ticks(25)
  expect times_of(:pat) == [20.0, 50.0]
  expect warnings(tab) == ["Pat 1 → Pat 1 ran 8 ticks over its maximum as the rhythm changed."]
}

// A cycle of 24. Moving the first pat later moves three exact waits with it, which end on ticks 5,
// 11 and 16 to begin with.
const three_steady = "s1.p1.s2.p2_0-1-5.1-1-24-24n.3-3-24-24n.2-2-24-24n.1-2-6.2-3-5"
const three_routes = ["Pat 1 → Pat 1", "Strike 2 → Strike 2", "Pat 2 → Pat 2"]

fn one_tick_over(routes: [Str]) -> Text {
  routes.map(route => "{route} ran 1 tick over its maximum as the rhythm changed.").join(" ")
}

// The warning is wholly inside a window of this size, and clear of the cards and the chain.
fn is_well_placed(tab: BrowserTab, width: Int, height: Int) -> Bool {
  box = tab.bounding_box(css("[data-kind=warning]"))
  lies_within(box, window_box(width, height))
    and not tab.bounding_boxes(css(".action, .verdict")).any(other => other.overlaps(box))
}

test "four changes in a row leave one notice, with the overruns of the last" {
  set_time_limit(120s)
  tab = start_team(three_steady)
  tab.set_frame_rate(20)
  tab.click("Wait Strike 1 → Pat 1: 5+")
  for _ in 0..4 {
    tab.click("Raise the minimum")
    always(() => warnings(tab).size <= 1, () => wait_ticks(24))
  }

  wait_ticks(22)
  expect warnings(tab) == [one_tick_over(three_routes)] and is_well_placed(tab, 1280, 800)
}

test "on every tick, the notice has what has ended of the latest change that ran over" {
  set_time_limit(120s)
  raises = [each(true, false), each(true, false), each(true, false), false]
  tab = start_team(three_steady)
  tab.set_frame_rate(30)
  tab.click("Wait Strike 1 → Pat 1: 5+")

  // The ticks on which the three waits end, for each change.
  var changes = List<List<Int>>()
  for cycle, is_raised in raises {
    if is_raised {
      tab.click("Raise the minimum")
      changes.push([5, 11, 16].map(start => 24 * (cycle + 1) + start + changes.size + 1))
    }

    for now in 24 * cycle..24 * (cycle + 1) {
      if changes.last_where(ends => ends[0] <= now) is some(ends) and now < ends[2] + 50 {
        expect warnings(tab) == [one_tick_over(three_routes[..ends.count(end => end <= now)])]
      } else {
        expect warnings(tab) == []
      }

      wait_ticks(1)
    }
  }
}

test "the fullest notice keeps clear of the cards and the chain, however the page is scrolled" {
  set_time_limit(120s)
  (width, height, has_long_chain) = each(
    (1280, 800, false),
    (1100, 500, false),
    (800, 600, false),
    (800, 600, true),
    (375, 667, false),
    (375, 667, true),
  )

  // Each card but the first has two waits for its own next turn, and the pat has three.
  loops = List.filled_by(15, i => "{i + 1}-{i + 1}-48-48n.{i + 1}-{i + 1}-0-49n").join(".")
  tab = start_team("{wide_score}0-1-6.{loops}.1-1-0-50n")
  tab.resize(width, height)
  tab.set_frame_rate(20)
  set_minimum(tab, "Strike 1 → Pat 1: 6+", 9)
  wait_ticks(90)
  expect warnings(tab).size == 1 and tab.count(css("[data-kind=warning] li")) == 31

  // This is a contradiction whose chain runs through every card.
  if has_long_chain { set_minimum(tab, "Strike 1 → Pat 1: 9+", 99) }

  tab.press_in("Stop", "home")
  wait(500ms)
  for _ in 0..30 {
    expect is_well_placed(tab, width, height)
    tab.press("down")
    wait(100ms)
  }
}
