// The score that's on the page, and everything that changes it. keeping.stet stores it.
import extra/undo { History }
import widgets/toasts
import ./actions { Action, Kind, max_actions }
import ./desk { Desk }
import ./keeping
import ./recipes { Recipe }
import ./score { Score, Ticks, Wait, longest_wait, max_waits }

// A new wait has its first action, while the player picks its second.
pub type Selection = nothing | action(Action) | wait(position: Size) | new_wait_from(Action)

// What Undo goes back to: a score with its last valid rhythm, and the recipe that it began as.
data Version { desk: Desk, recipe: Recipe? }

live keeper = keeping.keeper(on.other_tab_saved: follow_other_tab())

pub var desk = @keeper.saved_desk()
pub var recipe = @keeper.saved_recipe()
pub var selection = Selection.nothing

// This goes up each time that the player picks something, even what's selected already.
pub var pick_count = 0

var history = History<Version>.new()

pub live can_undo = @history.can_undo()
pub live can_redo = @history.can_redo()
pub live score = @desk.draft
pub live earlier_scores = @keeper.earlier_scores
live version = Version { desk: @desk, recipe: @recipe }
pub live counts_as_puzzle = @recipe?.progress(@desk) is some(:unsolved | :solved)
pub live has_room_for_action = @score.actions.size < max_actions

// Most edits end here. The revised score is solved, and is one step for Undo.
fn revise(revised: Score) { add_undo_step(solved_version(revised, @recipe)) }

fn solved_version(draft: Score, source: Recipe?) -> Version {
  var next = Version { desk: @desk, recipe: source }
  next.desk.revise(draft)
  next
}

fn add_undo_step(next: Version) {
  if next == @version { return }
  @history.record(@version)
  save_and_show(next)
}

// Saving comes first, since it may find another tab's save and follow that.
fn save_and_show(next: Version) {
  @keeper.save(next.desk, next.recipe)
  @desk = next.desk
  @recipe = next.recipe
}

// The history is cleared, so that Undo can't erase what the other tab did.
fn follow_other_tab() {
  @desk = @keeper.saved_desk()
  @recipe = @keeper.saved_recipe()
  @selection = :nothing
  @history.clear()
}

// Replaces the whole score, as one step that can be undone. Undo doesn't outlast its tab, so the
// old score is also set aside.
pub fn open(opened: Score, source: Recipe?) {
  @keeper.set_aside()
  add_undo_step(solved_version(opened, source))
  @selection = :nothing
}

pub fn open_link(opened: Score) { @keeper.open_link(opened, () => open(opened, none)) }

pub fn undo() {
  var restored = copy @version
  if @history.undo(edit restored) { restore(restored) }
}

pub fn redo() {
  var restored = copy @version
  if @history.redo(edit restored) { restore(restored) }
}

fn restore(restored: Version) {
  save_and_show(restored)
  @selection = :nothing
}

pub fn select(chosen: Selection) {
  @selection = chosen
  @pick_count += 1
}

// The new action goes after the selected one, or else at the end.
pub fn add_action(kind: Kind) {
  var revised = copy @score
  added = revised.add_action(kind) else return
  if @selection is :action(selected) and @score.actions.find(selected) is some(at) {
    revised.move_action(revised.actions.size - 1, at + 1)
  }

  revise(revised)
  select(:action(added))
}

pub fn move_action(from: Size, to: Size) {
  var revised = copy @score
  lost_skips = revised.move_action(from, to).map(at => revised.waits[at])
  revise(revised)
  if lost_skips.is_empty() { return }

  var routes = List<Text>()
  for wait in lost_skips {
    route = revised.route(wait.from, wait.to)
    if not routes.has(route) { routes.push(route) }
  }

  skips = if routes.size == 1 { "skips" } else { "skip" }
  toasts.show("{routes.join(", ")} no longer {skips} a turn. Undo takes the move back.")
}

// Takes up an order that the search has offered. It's an edit like any other, and has a function of
// its own so that a claim in app.stet can say that every such order is an allowed one.
pub fn reorder(reordered: Score) { revise(reordered) }

pub fn change_kind(action: Action, kind: Kind) {
  at = @score.actions.find(action) else return
  var next = copy @version
  next.desk.change_kind(at, kind)
  add_undo_step(next)

  // The same card stays selected under its new name, so this isn't a pick.
  @selection = :action(next.desk.draft.actions[at])
}

pub fn toggle_pin(action: Action) {
  var revised = copy @score
  revised.toggle_pin(revised.actions.find(action) else return)
  revise(revised)
}

// If there's such a wait already, that one is selected.
pub fn finish_new_wait(target: Action) {
  :new_wait_from(source) = @selection else return
  wait = @score.wait_between(source, target) else return
  if @score.waits.find_where(other => other.has_ends_of(wait)) is some(existing) {
    select(:wait(existing))
    return
  }

  // A minimum below the present length changes nothing either.
  least = Ticks(min(@desk.present_length(wait), longest_wait))
  var revised = copy @score
  if revised.add_wait(Wait { ..wait, least }) is some(added) {
    revise(revised)
    select(:wait(added))
  } else {
    toasts.show("A score has room for {max_waits} waits. Remove one first.")
    @selection = :nothing
  }
}

pub fn replace_wait(position: Size, wait: Wait) {
  var revised = copy @score
  revised.replace_wait(position, wait)
  revise(revised)
}

// A new maximum begins at the wait's present length, so that it changes nothing by itself.
pub fn limit_wait(position: Size, has_maximum: Bool) {
  wait = @score.waits[position]
  length = @desk.present_length(wait)
  if not has_maximum {
    replace_wait(position, Wait { ..wait, most: none })
  } else if Ticks.of(length) is some(most) {
    replace_wait(position, Wait { ..wait, most })
  } else {
    toasts.show("This wait now lasts {length} ticks, and a maximum can be {longest_wait} at most.")
  }
}

pub fn remove_selected() {
  var revised = copy @score
  match @selection {
    :nothing | :new_wait_from(_) => return
    :action(action) => revised.remove_action(revised.actions.find(action) else return)
    :wait(position) => revised.remove_wait(position)
  }

  revise(revised)
  @selection = :nothing
}
