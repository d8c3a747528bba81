// The strip under the board, which describes and edits whatever is selected.
import icons { Icon }
import ./actions { Action, Kind }
import ./editor

pub view Inspector() {
  <div class="inspector" tabindex="-1">
    match editor.selection {
      :nothing => <p class="hint">"Drag the cards to change their order."</p>
      :action(action) => <ActionDetails action={action}/>
    }
  </div>
}

view ActionDetails(action: Action) {
  <h3>{action.name()}</h3>
  <p class="hint">{describe(action.kind)}</p>
  <RemoveButton/>
}

fn describe(kind: Kind) -> Text {
  place = if kind.stay == 0 {
    "Stays out of the mortar"
  } else {
    "In the mortar for {kind.stay} ticks"
  }

  "{place}. The {kind.player.label} is ready again after {kind.effort} ticks."
}

view RemoveButton() {
  <button class="ghost remove" on.click={editor.remove_selected()}>
    <Icon name={icons.trash_2}/>
    "Remove"
  </button>
}
