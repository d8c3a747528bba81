// Suggests a change to one of the waits in a chain.
import ./chain { Cause }
import ./rhythm { Verdict, solve }
import ./score { Score, Ticks, Wait, longest_wait }

// The wait at `position` becomes `wait`, in which one limit has been changed to `ticks`.
pub data Remedy { position: Size, wait: Wait, ticks: Ticks }

// In a rhythm, this gives up one tick. In a contradiction it gives up the fewest ticks that mend
// the whole score, and is none if that wait can't do it alone.
pub fn suggest(score: Score, verdict: Verdict, cause: Cause) -> Remedy? {
  if verdict is :solved(_, _) { return loosen(score, cause, 1) }

  choices =
    List.filled_by(longest_wait, i => i + 1).filter_map(slack => loosen(score, cause, slack))
  if not mends(score, try choices.last()) { return none }
  choices.get(choices.partition_point(choice => not mends(score, choice)))
}

fn loosen(score: Score, cause: Cause, slack: Int) -> Remedy? {
  match cause {
    :minimum(position) => {
      least = try Ticks.of(score.waits[position].least - slack)
      Remedy { position, wait: Wait { ..score.waits[position], least }, ticks: least }
    }
    :maximum(position) => {
      most = try Ticks.of((try score.waits[position].most) + slack)
      Remedy { position, wait: Wait { ..score.waits[position], most }, ticks: most }
    }
    :spacing => none
  }
}

fn mends(score: Score, remedy: Remedy) -> Bool {
  var mended = copy score
  mended.replace_wait(remedy.position, remedy.wait)
  solve(mended) is :solved(_, _)
}
