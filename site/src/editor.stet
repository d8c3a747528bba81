// The score that's on the page, and everything that changes it.
import ./actions { Action, Kind, max_actions }
import ./desk { Desk }
import ./recipes { Recipe }
import ./score { Score, Wait }

pub type Selection = nothing | action(Action) | wait(position: Size)

pub var desk = Desk(Recipe.classic.score())
pub var selection = Selection.nothing

pub live score = @desk.draft
pub live has_room_for_action = @score.actions.size < max_actions

fn revise(revised: Score) { @desk.revise(revised) }

pub fn select(chosen: Selection) { @selection = chosen }

// The new action goes after the selected one, or else at the end.
pub fn add_action(kind: Kind) {
  var revised = copy @score
  added = revised.add_action(kind) else return
  if @selection is :action(selected) and @score.actions.find(selected) is some(at) {
    revised.move_action(revised.actions.size - 1, at + 1)
  }

  revise(revised)
  @selection = :action(added)
}

pub fn move_action(from: Size, to: Size) {
  var revised = copy @score
  revised.move_action(from, to)
  revise(revised)
}

pub fn replace_wait(position: Size, wait: Wait) {
  var revised = copy @score
  revised.replace_wait(position, wait)
  revise(revised)
}

// A new maximum begins at the wait's present length, so that it changes nothing by itself.
pub fn limit_wait(position: Size, has_maximum: Bool) {
  wait = @score.waits[position]
  most = if has_maximum { some(@desk.present_length(wait)) } else { none }
  replace_wait(position, Wait { ..wait, most })
}

pub fn remove_selected() {
  var revised = copy @score
  match @selection {
    :nothing => return
    :action(action) => revised.remove_action(revised.actions.find(action) else return)
    :wait(position) => revised.remove_wait(position)
  }

  revise(revised)
  @selection = :nothing
}
