// The score that's on the page, and everything that changes it.
import storage
import extra/undo { History }
import widgets/toasts
import ./actions { Action, Kind, max_actions }
import ./desk { Desk }
import ./link_log
import ./notation
import ./recipes { Recipe }
import ./saved { Saved }
import ./score { Score, Ticks, Wait, longest_wait, max_waits }

// `link_from` is a wait that has its first action, while the player picks its second.
pub type Selection = nothing | action(Action) | wait(position: Size) | link_from(Action)

// What Undo goes back to: a score with its last valid rhythm, and the recipe that it began as.
data Version { desk: Desk, recipe: Recipe? }

live store = storage.slot(
  "score",
  Saved.first_visit(),
  from_text: saved.read,
  on.outside_change: follow_other_tab(),
)

pub var desk = @store.value.desk()
pub var recipe = @store.value.source()
pub var selection = Selection.nothing

var history = History<Version>.new()

pub live can_undo = @history.can_undo()
pub live can_redo = @history.can_redo()
pub live score = @desk.draft
pub live earlier_scores = @store.value.earlier_with(link_log.links)
live version = Version { desk: @desk, recipe: @recipe }
pub live counts_as_puzzle = @recipe?.progress(@desk) is some(:unsolved | :solved)
pub live has_room_for_action = @score.actions.size < max_actions

fn revise(revised: Score) { record(revised, @recipe) }

// Replaces the whole score, as one step that can be undone. Undo doesn't outlast its tab, so the
// old score is also set aside in the save.
pub fn open(opened: Score, source: Recipe?) {
  links = copy link_log.links
  @store.change(it => {
    it.take_in(links)
    it.set_aside()
  })

  record(opened, source)
  @selection = :nothing
}

// The log is read only once the link's score is the draft, or it would count as written over.
pub fn open_link(opened: Score) {
  link_log.note(notation.write(opened))
  open(opened, none)
  link_log.read_again()
}

fn record(draft: Score, source: Recipe?) {
  var next = Version { desk: @desk, recipe: source }
  next.desk.revise(draft)
  step_to(next)
}

fn step_to(next: Version) {
  if next == @version { return }
  @history.record(@version)
  show(next)
}

fn show(next: Version) {
  (links, known) = (copy link_log.links, copy @store.value.draft)

  // This comes first, since it may find another tab's save and follow that. The edit wasn't made to
  // that save's score, so that's kept.
  @store.change(it => {
    it.take_in(links)
    if it.draft != known { it.set_aside() }
    it.update(next.desk, next.recipe)
  })

  @desk = next.desk
  @recipe = next.recipe
}

// The history is cleared, so that Undo can't erase what the other tab did.
fn follow_other_tab() {
  @desk = @store.value.desk()
  @recipe = @store.value.source()
  @selection = :nothing
  @history.clear()
}

pub fn undo() {
  var restored = copy @version
  if @history.undo(edit restored) { restore(restored) }
}

pub fn redo() {
  var restored = copy @version
  if @history.redo(edit restored) { restore(restored) }
}

fn restore(restored: Version) {
  show(restored)
  @selection = :nothing
}

pub fn select(chosen: Selection) { @selection = chosen }

// The new action goes after the selected one, or else at the end.
pub fn add_action(kind: Kind) {
  var revised = copy @score
  added = revised.add_action(kind) else return
  if @selection is :action(selected) and @score.actions.find(selected) is some(at) {
    revised.move_action(revised.actions.size - 1, at + 1)
  }

  revise(revised)
  @selection = :action(added)
}

pub fn move_action(from: Size, to: Size) {
  var revised = copy @score
  lost_skips = revised.move_action(from, to).map(at => revised.waits[at])
  revise(revised)
  if lost_skips.is_empty() { return }

  var routes = List<Text>()
  for wait in lost_skips {
    route = revised.route(wait.from, wait.to)
    if not routes.has(route) { routes.push(route) }
  }

  skips = if routes.size == 1 { "skips" } else { "skip" }
  toasts.show("{routes.join(", ")} no longer {skips} a turn. Undo takes the move back.")
}

// Takes up an order that the search has offered, as one edit.
pub fn reorder(reordered: Score) { revise(reordered) }

pub fn change_kind(action: Action, kind: Kind) {
  at = @score.actions.find(action) else return
  var next = copy @version
  next.desk.change_kind(at, kind)
  step_to(next)
  @selection = :action(next.desk.draft.actions[at])
}

pub fn toggle_pin(action: Action) {
  var revised = copy @score
  revised.toggle_pin(revised.actions.find(action) else return)
  revise(revised)
}

// Finishes the wait that has been begun. If there's such a wait already, that one is selected.
pub fn link_to(target: Action) {
  :link_from(source) = @selection else return
  wait = @score.wait_between(source, target) else return
  if @score.waits.find_where(other => other.has_ends_of(wait)) is some(existing) {
    @selection = :wait(existing)
    return
  }

  // A minimum below the present length changes nothing either.
  least = Ticks(min(@desk.present_length(wait), longest_wait))
  var revised = copy @score
  if revised.add_wait(Wait { ..wait, least }) is some(added) {
    revise(revised)
    @selection = :wait(added)
  } else {
    toasts.show("A score has room for {max_waits} waits. Remove one first.")
    @selection = :nothing
  }
}

pub fn replace_wait(position: Size, wait: Wait) {
  var revised = copy @score
  revised.replace_wait(position, wait)
  revise(revised)
}

// A new maximum begins at the wait's present length, so that it changes nothing by itself.
pub fn limit_wait(position: Size, has_maximum: Bool) {
  wait = @score.waits[position]
  length = @desk.present_length(wait)
  if not has_maximum {
    replace_wait(position, Wait { ..wait, most: none })
  } else if Ticks.of(length) is some(most) {
    replace_wait(position, Wait { ..wait, most })
  } else {
    toasts.show("This wait now lasts {length} ticks, and a maximum can be {longest_wait} at most.")
  }
}

pub fn remove_selected() {
  var revised = copy @score
  match @selection {
    :nothing | :link_from(_) => return
    :action(action) => revised.remove_action(revised.actions.find(action) else return)
    :wait(position) => revised.remove_wait(position)
  }

  revise(revised)
  @selection = :nothing
}
