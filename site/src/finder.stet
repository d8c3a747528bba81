// Runs the search for a faster order. The work is done in a worker, so the team keeps time.
import worker
import widgets/toasts
import ./editor
import ./ramble
import ./score { Score }
import ./search { Search }

// A search with more unpinned cards than this has a time limit. That leaves some of the 10 seconds
// that are promised for a timer that's late, as in a hidden tab.
pub const most_loose_cards = 8
const time_limit = 8s

// A round takes some 10 ms, and the page hears of the best order after each.
const steps_per_round = 1000

pub var is_running = false

var latest: Search? = none

// The search that's running or has ended, which is never one for another score.
pub live search = if @latest is some(latest) and latest.score == editor.score {
  latest
} else {
  none
}

fn is_large(score: Score) -> Bool {
  score.pins.count(is_pinned => not is_pinned) > most_loose_cards
}

pub fn start() {
  @latest = Search(editor.score)
  @is_running = true
}

pub fn stop() { @is_running = false }

pub fn dismiss() {
  @latest = none
  @is_running = false
}

pub fn use_offer() {
  offer = copy @search?.best else return
  editor.reorder(offer.score)
  dismiss()
}

// Otherwise Undo would bring an answer back with its score.
task withdraw {
  run while @latest is not none and @search is none

  dismiss()
}

task run_rounds {
  run while @is_running

  var round = 0
  while copy @search is some(before) and not before.is_finished() {
    @latest = await worker.run(() => after_round(before, round))
    if @latest is none {
      toasts.show("The search couldn't be loaded. Try again.", kind: :error)
    }

    round += 1
  }

  stop()
}

task give_up {
  run while @is_running and is_large(editor.score)

  await sleep(time_limit)
  stop()
}

fn after_round(before: Search, round: Int) -> Search {
  var after = copy before
  if round == 0 { after.try_every_drag() }
  if is_large(after.score) and round % 2 == 0 {
    ramble.walk(edit after, round / 2)
  } else {
    for _ in 0..steps_per_round { after.step() }
  }

  after
}
