// The part of the page where the score is edited.
import icons { Icon }
import ./actions { Kind, max_actions }
import ./board { Board }
import ./editor
import ./in_sight { KeptInSight }
import ./kind_icon { KindIcon }
import ./strip { Strip }

pub view Workbench() {
  <section class="panel workbench" aria-label="Score">
    <div class="toolbar">
      <span class="muted">
        if editor.has_room_for_action { "Add" } else { "Full at {max_actions}" }
      </span>
      for kind in Kind.all {
        <button
          class="add kind-{kind.name}"
          aria-label="Add {kind.label}"
          disabled={not editor.has_room_for_action}
          on.click={editor.add_action(kind)}
        >
          <KindIcon kind={kind}/>
          {kind.label}
        </button>
      }
      <button
        class="ghost icon end"
        aria-label="Undo"
        disabled={not editor.can_undo}
        on.click={editor.undo()}
      >
        <Icon name={icons.undo_2}/>
      </button>
      <button
        class="ghost icon"
        aria-label="Redo"
        disabled={not editor.can_redo}
        on.click={editor.redo()}
      >
        <Icon name={icons.redo_2}/>
      </button>
    </div>
    if editor.score.actions.is_empty() {
      <p class="bare">"The mortar is waiting. Add a strike, and then a pat to turn the dough."</p>
    } else {
      <KeptInSight><Board/><Strip/></KeptInSight>
    }
  </section>
}
