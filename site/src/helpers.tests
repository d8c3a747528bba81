import ./actions { Kind }
import ./score { Score, Wait }

pub fn score_of(kinds: [Kind], waits: [Wait]) -> Score {
  var score = Score()
  for kind in kinds { score.add_action(kind) }
  for wait in waits { score.add_wait(wait) }
  score
}
