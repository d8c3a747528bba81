// The board shows the score as a row of cards, with an arc for each wait.
import icons { Icon }
import page
import extra/sortable { Sortable }
import extra/sortable/dragging
import ./actions { Action }
import ./arcs { Arc }
import ./editor
import ./kind_icon { KindIcon }
import ./playback

// The card that a new wait would end on, if the player picked it now.
var aim: Action? = none

live wait_drag = dragging.drag<Action>(
  on.lift: begin_new_wait(value),
  on.follow: @aim = card_under_pointer(),
  on.drop: drop_new_wait(),
  on.cancel: editor.select(:nothing),
)

pub live is_dragging_wait = @wait_drag.is_lifted
live has_new_wait = editor.selection is :new_wait_from(_)

live settled_arcs = arcs.of_desk(editor.desk)

live all_arcs = if new_wait_arc() is some(arc) { @settled_arcs + [arc] } else { @settled_arcs }

fn new_wait_arc() -> Arc? {
  :new_wait_from(source) = editor.selection else return none
  arcs.of_new_wait(try editor.score.wait_between(source, try @aim), @settled_arcs)
}

fn begin_new_wait(source: Action) {
  editor.select(:new_wait_from(source))
  @aim = none
}

// A card's whole column counts, so that a drag needn't be exact, but not the part that's scrolled
// out of sight.
fn card_under_pointer() -> Action? {
  (board, frame) = (try page.rect(".board"), try page.rect(".board-scroll"))
  pointer = @wait_drag.pointer
  if not (frame.x <= pointer.x <= frame.x + frame.width) { return none }
  if not (frame.y <= pointer.y <= frame.y + frame.height) { return none }
  if not (board.y <= pointer.y <= board.y + board.height) { return none }
  column = (pointer.x - board.x) / board.width * F64(editor.score.actions.size)
  editor.score.actions.get(try column.floor().to_int())
}

// A drag that ends where it began was most likely a shaky click, so the player goes on picking.
fn drop_new_wait() {
  match @aim {
    some(target) => if editor.selection != :new_wait_from(target) { editor.finish_new_wait(target) }
    none => editor.select(:nothing)
  }
}

pub fn card_id(action: Action) -> HtmlName { "card-{action.kind.name}-{action.number}" }

pub fn wait_id(at: Size) -> HtmlName { "wait-{at}" }

pub view Board() {
  <div class="board-scroll">
    <div class="board" class.has-new-wait={@has_new_wait} style.--count={editor.score.actions.size}>
      <Arcs is_below={false}/>
      <Sortable
        class="cards"
        label="Actions in order"
        items={editor.score.actions}
        id={action => action}
        name={action => action.name()}
        flow={:across}
        on.move={editor.move_action(value.from.index, value.to.index)}
      >
        view row(action) { <Card action={action}/> }
      </Sortable>
      <Arcs is_below={true}/>
    </div>
  </div>
}

view Card(action: Action) {
  tick = match editor.desk.start_of(action) {
    some(start) if editor.desk.is_solved() => "tick {start}"
    some(start) => "was tick {start}"
    none => "tick ?"
  }

  is_pinned = editor.score.is_pinned(action)

  <button
    id={card_id(action)}
    class="plain action kind-{action.kind.name}"
    class.sounding={playback.sounding.has(editor.desk.roll.id_of(action))}
    class.pinned={is_pinned}
    aria-label={action.name()}
    aria-description={tick}
    aria-pressed={editor.selection == :action(action) or editor.selection == :new_wait_from(action)}
    on.click={
      if @has_new_wait { editor.finish_new_wait(action) } else { editor.select(:action(action)) }
    }
    on.pointerenter={if not @is_dragging_wait { @aim = action }}
    on.focus={@aim = action}
  >
    <KindIcon kind={action.kind}/>
    <strong style.--letters={action.name().size}>{action.name()}</strong>
    <small style.--letters={tick.size}>{tick}</small>
  </button>
  <button
    class="plain pin"
    aria-label="Pin {action.name()}"
    aria-pressed={is_pinned}
    title="A pinned card keeps its place in a search"
    on.click={editor.toggle_pin(action)}
    on.pointerdown={event.stop_propagation()}
  >
    <Icon name={icons.pin}/>
  </button>
  <button
    class="plain knob"
    aria-label="Add a wait after {action.name()}"
    on.click={begin_new_wait(action)}
    on.pointerdown={
      event.stop_propagation()
      @wait_drag.begin(action, event.handle, on_handle: true)
    }
  >
    <Icon name={icons.arrow_up_right}/>
  </button>
}

view Arcs(is_below: Bool) {
  live shown = @all_arcs.filter(arc => arc.is_below == is_below)

  // A level is kept spare for the chain's own arcs, so that the controls under the board hold still
  // while a wait is being changed.
  live own_arcs = arcs.lay_out(editor.score, []).filter(arc => arc.is_below == is_below)
  live levels =
    max(arcs.height(@own_arcs) + 1, arcs.height(@shown.filter(arc => arc.subject != :new_wait)))

  <div class="arcs" class.above={not is_below} class.below={is_below} style.--levels={@levels}>
    for arc in @shown key (arc.subject, arc.from, arc.to) {
      <div
        class="arc"
        class.in-chain={arc.is_in_chain}
        class.selected={arc.subject is :wait(at) and editor.selection == :wait(at)}
        class.spacing={arc.subject == :spacing}
        class.new-wait={arc.subject == :new_wait}
        class.leftward={arc.to <= arc.from}
        class.loop={arc.to == arc.from}
        style.--left={arc.left()}
        style.--right={arc.right()}
        style.--level={arc.level}
      >
        <ArcLabel arc={arc}/>
      </div>
    }
  </div>
}

view ArcLabel(arc: Arc) {
  cycle = if arc.is_below { ", next cycle" } else { "" }

  match arc.subject {
    :wait(at) => <button
      id={wait_id(at)}
      class="plain arc-label"
      aria-label="Wait {editor.score.route(arc.from, arc.to)}{cycle}: {arc.label}"
      aria-pressed={editor.selection == :wait(at)}
      on.click={editor.select(:wait(at))}
    >
      {arc.label}
    </button>
    :spacing => <span class="arc-label">{arc.label}</span>
    :new_wait => {}
  }
}
