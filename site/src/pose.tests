import ./helpers { Sketch }
import ./performance { Performance }
import ./rhythm { solve }
import ./roll { CardId }

fn cue(kind: Kind, tick: Int) -> Cue {
  action = Action { kind, number: 1 }
  Cue { action, card: CardId { first_name: action }, tick }
}

test "each tool meets the dough as its action lands, and is at rest well before and after" {
  kind = each(Kind.strike, :counter, :pat, :splash)
  cues = [cue(kind, 10)]
  expect reach(cues, kind.player, 10.0) == 1.0
  expect reach(cues, kind.player, 8.0) == 0.0 and reach(cues, kind.player, 14.0) == 0.0
  expect reach(cues, :caller, 10.0) == 0.0
}

test "a hand and a mallet are never drawn in the mortar together" (first: Sketch, second: Sketch) {
  var performance = Performance()
  for sketch in [first, first, second] {
    if solve(sketch.score(max_actions: 4)) is :solved(rhythm, _) { performance.book(rhythm) }
  }

  cues = performance.cues()
  for eighth in 0..performance.end() * 8 {
    time = F64(eighth) / 8.0
    mallet = max(reach(cues, :pounder, time), reach(cues, :second_pounder, time))
    expect mallet < 0.5 or reach(cues, :turner, time) < 0.5
  }
}

test "an echo lasts four ticks, and the latest one wins" {
  cues = [cue(:pat, 2), cue(:pat, 4), cue(:strike, 6)]
  expect echo(cues, :pat, 1.9) is none and echo(cues, :pat, 8.0) is none
  expect echo(cues, :pat, 5.0)?.progress == 0.25
}
